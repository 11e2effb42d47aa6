import server/scenarios
import ../scenes { add_company, log_in, set_parent, with_server }

test "a family has every branch at any depth, and can't loop" with scenarios {
  with_server(() => {
    boss = log_in("boss")
    acme = add_company(boss, "Acme", "DE")
    france = add_company(boss, "Acme France", "FR", parent: acme)
    lyon = add_company(boss, "Soieries de Lyon", "FR", parent: france)
    texas = add_company(boss, "Acme Texas", "US-TX", parent: acme)
    expect boss.get("/companies/{lyon}").text_at("family.head") == acme
    expect boss.get("/companies/{lyon}").json_at("family.members")
      == json.encode([acme, france, texas, lyon])
    expect boss.get("/companies?like=ACME+Spain").int_at("items.size") == 3

    expect set_parent(boss, acme, lyon).text_at("error") == "parent_loop"
    expect set_parent(boss, acme, acme).text_at("error") == "parent_loop"
    expect set_parent(boss, acme, "nobody").status() == 400

    expect boss.patch("/companies/{france}", `{"parent":null}`).status() == 200
    expect boss.get("/companies/{lyon}").text_at("family.head") == france
  })
}

test "a name or an alias belongs to one company, however it's spelled" with scenarios {
  with_server(() => {
    boss = log_in("boss")
    (acme, zeta) = (add_company(boss, "Acme", "DE"), add_company(boss, "Zeta", "DE"))
    expect boss.patch("/companies/{acme}", `{"aliases":["Acme, Inc.","ACME"]}`).status() == 200
    expect boss.patch("/companies/{zeta}", `{"name":"acme inc"}`).text_at("error") == "name_taken"
    expect boss.patch("/companies/{zeta}", `{"aliases":["Ac-Me"]}`).text_at("error") == "name_taken"
    expect boss.post("/companies", `{"name":"ZE TA","location":"FR","employees":1}`)
        .text_at("error")
      == "name_taken"
    expect boss.patch("/companies/{zeta}", `{"employees":-1}`).status() == 400
  })
}

test "a search finds a name without its accents or its hyphen" with scenarios {
  with_server(() => {
    boss = log_in("boss")
    for name in ["Nestlé", "Wal-Mart", "Müller"] { _ = add_company(boss, name, "DE") }
    for (like, name) in [("Nestle", "Nestlé"), ("Walmart", "Wal-Mart"), ("Muller", "Müller")] {
      found = boss.get("/companies?like={like}")
      expect found.int_at("items.size") == 1 and found.text_at("items.0.name") == name
    }

    expect boss.get("/companies?like=Mueller").int_at("items.size") == 0
  })
}
