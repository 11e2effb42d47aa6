import json
import server/scenarios
import ../scenes {
  add_company, book_at, clashes, ids_at, open_larger_office, prospect, with_server,
}

test "a change of territory shows a clash, for as long as a company has an upcoming meeting"
    with scenarios {
  with_server(() => {
    (boss, sam) = open_larger_office()
    first = book_at(sam, prospect("Acme", "DE"), "ann", "03-02T10:00").text_at("id")
    for (about, host) in [
      (prospect("Acme Bayern", "DE-BY"), "ann"),
      (prospect("Brio", "FR", domain: "gmail.com"), "bo"),
      (prospect("Kaito", "JP", domain: "gmail.com"), "di"),
    ] {
      expect book_at(sam, about, host, "03-02T11:00").status() == 201
    }

    expect clashes(sam).is_empty()
    bavaria = `[{"name":"Bavaria","rep":"cy","locations":["DE-BY"]},{`
    expect boss.put("/territories", sam.get("/territories").body.replace(`[{`, bavaria)).status()
      == 200
    expect clashes(sam) == ["Acme (ann): Acme Bayern (cy)", "Acme Bayern (cy): Acme (ann)"]
    _ = sam.post("/meetings/{first}/cancel", "")
    expect clashes(sam) == ["Acme Bayern (cy): Acme (ann)"]
    scenarios.wait(26h)
    expect clashes(sam).is_empty()
  })
}

test "a booking's answer doesn't clear a clash, but a deal or a link can" with scenarios {
  with_server(() => {
    (boss, sam) = open_larger_office()
    var ids = List<Text>()
    for (name, location, host) in [
      ("Acme", "DE", "ann"),
      ("Acme Japan", "JP", "di"),
      ("Acme France", "FR", "bo"),
    ] {
      ids.push(book_at(sam, prospect(name, location), host, "03-02T10:00", ids).text_at("company"))
    }

    expect clashes(sam) == [
      "Acme (ann): Acme Japan (di), Acme France (bo)",
      "Acme Japan (di): Acme (ann), Acme France (bo)",
      "Acme France (bo): Acme (ann), Acme Japan (di)",
    ]

    _ = scenes.set_parent(boss, ids[1], ids[0])
    expect clashes(sam) == [
      "Acme (ann): Acme France (bo)",
      "Acme Japan (ann): Acme France (bo)",
      "Acme France (bo): Acme (ann)",
    ]

    _ = scenes.open_deal(boss, ids[2], "ann")
    expect clashes(sam).is_empty()
  })
}

test "clashes are paged, oldest company first, whenever their meetings are" with scenarios {
  with_server(() => {
    expect clashes(scenes.log_in("boss")).is_empty()  // There's no plan yet.
    (boss, sam) = open_larger_office()
    ids = ["Nova 1", "Nova 2", "Nova 3", "Nova 4", "Zeta"].map(
      name => add_company(boss, name, "DE")
    )
    _ = add_company(boss, "Nova Paris", "FR")
    for hour, name in ["Zeta", "Nova 4", "Nova 3", "Nova 1", "Nova 1"] {
      expect book_at(sam, prospect(name, "DE"), "ann", "03-02T1{hour}:00").status() == 201
    }

    first = sam.get("/clashes?limit=2")
    second = sam.get("/clashes?limit=1&cursor={first.text_at("next")}")
    expect ids_at(first, "items") == [ids[0], ids[2]] and ids_at(second, "items") == [ids[3]]
    expect not second.contains(`"next"`)
  })
}

fn ruling(one: Str, other: Str) -> Text { "/companies/{one}/unrelated/{other}" }

test "a ruling clears a clash for as long as it names a member of each family" with scenarios {
  with_server(() => {
    (boss, sam) = open_larger_office()
    acme = add_company(boss, "Acme", "DE")
    (lyon, tokyo) =
      (add_company(boss, "Acme Lyon", "FR", acme), add_company(boss, "Acme Tokyo", "JP", acme))
    plumbing = add_company(boss, "Acme Plumbing", "US")
    expect book_at(sam, prospect("Acme Plumbing", "US"), "di", "03-02T10:00").status() == 201
    expect clashes(sam) == ["Acme Plumbing (di): Acme (ann)"]

    expect sam.put(ruling(plumbing, lyon), "").status() == 403
    refused = boss.put(ruling(acme, tokyo), "")
    expect refused.status() == 409 and refused.text_at("error") == "same_family"
    meetings = sam.get("/meetings").body
    expect boss.put(ruling(plumbing, lyon), "").status() == 204 and clashes(sam).is_empty()
    expect sam.get("/meetings").body == meetings
    scenarios.kill()
    scenarios.start([])
    expect clashes(sam).is_empty()
    expect ids_at(scenes.ask(sam, prospect("Acme Plumbing", "US")), "lookalikes")
      == [acme, lyon, tokyo]

    expect boss.patch("/companies/{lyon}", `{"parent":null}`).status() == 200
    expect clashes(sam) == ["Acme Plumbing (di): Acme (ann)"]
    expect sam.delete(ruling(lyon, plumbing)).status() == 403
    expect boss.delete(ruling(lyon, plumbing)).status() == 204
    expect clashes(sam) == ["Acme Plumbing (di): Acme (ann), Acme Lyon (bo)"]
  })
}

test "a company lists its own rulings, which can be repeated and never prevent a link"
    with scenarios {
  with_server(() => {
    (boss, sam) = open_larger_office()
    ids = List.filled_by(5, index => add_company(boss, "Nova {index}", "DE"))
    for (one, other) in [(2, 4), (1, 2), (3, 2), (2, 0), (2, 3)] {
      expect boss.put(ruling(ids[one], ids[other]), "").status() == 204
    }

    expect sam.get("/companies/{ids[2]}").json_at("unrelated") == json.encode(ids[..2] + ids[3..])
    for path in [ruling(ids[0], "nobody"), ruling("nobody", ids[0])] {
      expect boss.put(path, "").status() == 404 and boss.delete(path).status() == 404
    }

    expect scenes.set_parent(boss, ids[3], ids[2]).status() == 200
    expect sam.get("/companies/{ids[3]}").json_at("unrelated") == json.encode([ids[2]])
    for other in [ids[2], ids[3]] {
      expect boss.put(ruling(ids[2], other), "").text_at("error") == "same_family"
      for _ in 0..2 { expect boss.delete(ruling(ids[2], other)).status() == 204 }
    }

    expect sam.get("/companies/{ids[3]}").json_at("unrelated") == "[]"
  })
}

test "a family's top company is a clash while any of its branches has a meeting" with scenarios {
  with_server(() => {
    (boss, sam) = open_larger_office()
    (acme, france) = (add_company(boss, "Acme", "DE"), add_company(boss, "Acme France", "FR"))
    (zenith, lumen) =
      (add_company(boss, "Zenith", "DE", acme), add_company(boss, "Lumen", "FR", france))
    expect clashes(sam).is_empty()

    expect book_at(sam, prospect("Zenith", "DE"), "ann", "03-02T10:00").status() == 201
    booked = book_at(sam, prospect("Lumen", "FR"), "bo", "03-02T10:00")
    both: List<Text> = ["Acme (ann): Acme France (bo)", "Acme France (bo): Acme (ann)"]
    expect booked.status() == 201 and clashes(sam) == both
    expect book_at(sam, prospect("Acme", "DE"), "ann", "03-02T11:00").status() == 201
    expect clashes(sam) == both

    _ = sam.post("/meetings/{booked.text_at("id")}/cancel", "")
    expect clashes(sam) == both[..1]
    expect boss.put(ruling(zenith, lumen), "").status() == 204 and clashes(sam).is_empty()
  })
}
