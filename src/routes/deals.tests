import server/scenarios { TestClient }
import ../samples { at }
import ../scenes {
  add_company, ask, book_at, clashes, close_deal, open_deal, open_larger_office, open_office,
  owner_of, pass_deal, prospect, set_parent, summary, time_at, with_server,
}

test "a deal with one branch holds the whole family until it's closed" with scenarios {
  with_server(() => {
    (boss, sam) = open_office()
    acme = add_company(boss, "Acme", "DE")
    lyon = add_company(boss, "Acme Lyon", "FR", parent: acme)
    texas = add_company(boss, "Acme Texas", "US-TX", parent: acme)
    deal = open_deal(boss, lyon, "bo").text_at("id")
    expect [acme, lyon, texas].all(company => owner_of(sam, company) == "bo")
    expect sam.get("/companies/{texas}").text_at("ownership.rule.deal") == deal
    expect open_deal(boss, texas, "cy").text_at("error") == "deal_conflict"

    expect boss.post("/deals/{deal}/close", "").status() == 200
    expect boss.post("/deals/{deal}/close", "").status() == 409
    expect owner_of(sam, lyon) == "ann"
    expect open_deal(boss, lyon).text_at("rep") == "ann"
  })
}

test "when two families merge, the older deal wins" with scenarios {
  with_server(() => {
    (boss, sam) = open_office()
    (acme, zeta) = (add_company(boss, "Acme", "DE"), add_company(boss, "Zeta", "FR"))
    older = open_deal(boss, zeta).text_at("id")
    expect open_deal(boss, acme, "cy").status() == 201
    expect set_parent(boss, zeta, acme).status() == 200
    expect owner_of(sam, acme) == "bo"

    expect boss.post("/deals/{older}/close", "").status() == 200
    expect owner_of(sam, zeta) == "cy"
  })
}

// Returns the ids of Acme and its branch.
fn add_acme(boss: TestClient) -> (Text, Text) {
  acme = add_company(boss, "Acme", "DE")
  (acme, add_company(boss, "Acme Lyon", "FR", parent: acme))
}

// Returns the id of a meeting with a company that's on record.
fn book(user: TestClient, company: Str, host: Str, start: Str) -> Text {
  book_at(user, prospect(company, "US"), host, start).text_at("id")
}

test "a passed deal takes the account and its meetings along, and that outlasts a restart"
    with scenarios {
  with_server(() => {
    (boss, sam) = open_larger_office()
    (acme, _) = add_acme(boss)
    opened = open_deal(boss, acme, "bo")
    deal = opened.text_at("id")
    booked = [("Acme", "03-02T10:00"), ("Acme Lyon", "03-03T10:00")].map(
      ((company, start)) => (book(sam, company, "bo", start), at(start))
    )

    scenarios.wait(1h)
    passed = pass_deal(boss, deal, "di")
    expect passed.status() == 200 and passed.body == opened.body.replace(`"bo"`, `"di"`)
    if each(false, true) {
      scenarios.kill()
      scenarios.start([])
    }

    expect sam.get("/deals").json_at("items") == "[{passed.body}]"
    for (id, start) in booked {
      meeting = sam.get("/meetings/{id}")
      expect summary(sam, id) == "di di owner booked" and time_at(meeting, "slot.start") == start
      expect meeting.text_at("ownership.rule.kind") == "open_deal"
      expect meeting.text_at("ownership.rule.deal") == deal
    }

    offered = ask(sam, prospect("Acme Lyon", "FR"))
    expect offered.text_at("ownership.owner") == "di" and offered.text_at("offer.host") == "di"
  })
}

test "a meeting that a deal's new holder can't make keeps its time and its host" with scenarios {
  with_server(() => {
    (boss, sam) = open_larger_office()
    (acme, _) = add_acme(boss)
    deal = open_deal(boss, acme, "bo").text_at("id")
    id = book(sam, "Acme", "bo", "03-02T10:00")
    kaito = book_at(sam, prospect("Kaito", "JP"), "di", "03-02T10:00")

    expect pass_deal(boss, deal, "di").status() == 200
    expect summary(sam, id) == "di bo former_owner needs_rescheduling"
    expect time_at(sam.get("/meetings/{id}"), "slot.start") == at("03-02T10:00")
    expect sam.get("/meetings/{kaito.text_at("id")}").body == kaito.body

    // Passing it to Di again changes nothing, even once she's free.
    if each(false, true) { _ = sam.post("/meetings/{kaito.text_at("id")}/cancel", "") }
    expect pass_deal(boss, deal, "di").status() == 200
    expect summary(sam, id) == "di bo former_owner needs_rescheduling"

    expect pass_deal(boss, deal, "bo").status() == 200 and summary(sam, id) == "bo bo owner booked"
  })
}

test "only that deal passes, and it keeps its place in the order of age" with scenarios {
  with_server(() => {
    (boss, sam) = open_larger_office()
    (acme, lyon) = add_acme(boss)
    pilot = open_deal(boss, acme, "bo", "Pilot").text_at("id")
    rollout = open_deal(boss, lyon, "bo", "Rollout").text_at("id")
    id = book(sam, "Acme", "bo", "03-02T10:00")
    before = sam.get("/meetings/{id}").body
    expect pass_deal(boss, rollout, "di").status() == 200
      and sam.get("/meetings/{id}").body == before

    expect pass_deal(boss, pilot, "ann").status() == 200
      and summary(sam, id) == "ann ann owner booked"
    expect sam.get("/meetings/{id}").text_at("ownership.rule.deal") == pilot
    expect close_deal(boss, pilot).status() == 200 and summary(sam, id) == "di di owner booked"
    expect sam.get("/meetings/{id}").text_at("ownership.rule.deal") == rollout
  })
}

test "a pass leaves past and canceled meetings as they are" with scenarios {
  with_server(() => {
    (boss, sam) = open_larger_office()
    deal = open_deal(boss, add_acme(boss).0, "bo").text_at("id")
    ids = ["03-01T10:00", "03-02T10:00"].map(start => book(sam, "Acme", "bo", start))
    _ = sam.post("/meetings/{ids[1]}/cancel", "")
    scenarios.wait(1h)
    expect pass_deal(boss, deal, "di").status() == 200
    expect ids.map(id => summary(sam, id)) == ["bo bo owner past", "bo bo owner canceled"]
  })
}

test "a family's new deals are for whoever was passed the one that holds it" with scenarios {
  with_server(() => {
    (boss, sam) = open_larger_office()
    (acme, lyon) = add_acme(boss)
    expect pass_deal(boss, open_deal(boss, acme, "ann").text_at("id"), "cy").status() == 200
    expect owner_of(sam, acme) == "cy" and owner_of(sam, lyon) == "cy"
    refused = open_deal(boss, lyon, "ann")
    expect refused.status() == 409 and refused.text_at("error") == "deal_conflict"
    expect open_deal(boss, lyon).text_at("rep") == "cy"
  })
}

test "a pass can make a clash" with scenarios {
  with_server(() => {
    (boss, sam) = open_larger_office()
    (acme, _) = add_acme(boss)
    _ = add_company(boss, "Acme Japan", "JP")
    deal = open_deal(boss, acme, "di").text_at("id")
    _ = book(sam, "Acme", "di", "03-02T10:00")
    _ = book(sam, "Acme Japan", "di", "03-02T11:00")
    expect clashes(sam).is_empty()
    expect pass_deal(boss, deal, "bo").status() == 200
    expect clashes(sam) == ["Acme (bo): Acme Japan (di)", "Acme Japan (di): Acme (bo)"]
  })
}

test "a pass is refused for an unknown deal, then an unknown rep, then a closed deal"
    with scenarios {
  with_server(() => {
    (boss, sam) = open_larger_office()
    opened = open_deal(boss, add_acme(boss).0, "bo")
    deal = opened.text_at("id")
    expect pass_deal(sam, deal, "di").status() == 403
    bad_bodies = [`{"rep":"zed"}`, `{"rep":null}`, `{}`]
    for body in bad_bodies {
      expect boss.post("/deals/{deal}/pass", body).status() == 400
      expect boss.post("/deals/nothing/pass", body).status() == 404
    }

    expect pass_deal(boss, "nothing", "di").status() == 404
    kept = pass_deal(boss, deal, "bo")
    expect kept.status() == 200 and kept.body == opened.body
    expect sam.get("/deals").json_at("items.0") == opened.body

    closed = close_deal(boss, deal)
    for body in bad_bodies { expect boss.post("/deals/{deal}/pass", body).status() == 400 }
    for rep in ["di", "bo"] {
      refused = pass_deal(boss, deal, rep)
      expect refused.status() == 409 and refused.text_at("error") == "closed"
    }

    expect sam.get("/deals").json_at("items.0") == closed.body and closed.text_at("rep") == "bo"
  })
}
