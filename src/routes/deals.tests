import server/scenarios
import ../scenes { add_company, open_deal, open_office, owner_of, set_parent, with_server }

test "a deal with one branch holds the whole family until it's closed" with scenarios {
  with_server(() => {
    (boss, sam) = open_office()
    acme = add_company(boss, "Acme", "DE")
    lyon = add_company(boss, "Acme Lyon", "FR", parent: acme)
    texas = add_company(boss, "Acme Texas", "US-TX", parent: acme)
    deal = open_deal(boss, lyon, "bo").text_at("id")
    expect [acme, lyon, texas].all(company => owner_of(sam, company) == "bo")
    expect sam.get("/companies/{texas}").text_at("ownership.rule.deal") == deal
    expect open_deal(boss, texas, "cy").text_at("error") == "deal_conflict"

    expect boss.post("/deals/{deal}/close", "").status() == 200
    expect boss.post("/deals/{deal}/close", "").status() == 409
    expect owner_of(sam, lyon) == "ann"
    expect open_deal(boss, lyon).text_at("rep") == "ann"
  })
}

test "when two families merge, the older deal wins" with scenarios {
  with_server(() => {
    (boss, sam) = open_office()
    (acme, zeta) = (add_company(boss, "Acme", "DE"), add_company(boss, "Zeta", "FR"))
    older = open_deal(boss, zeta).text_at("id")
    expect open_deal(boss, acme, "cy").status() == 201
    expect set_parent(boss, zeta, acme).status() == 200
    expect owner_of(sam, acme) == "bo"

    expect boss.post("/deals/{older}/close", "").status() == 200
    expect owner_of(sam, zeta) == "cy"
  })
}
