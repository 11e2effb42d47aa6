import server/scenarios
import ./samples { at }
import ./scenes {
  add_absence, book_at, let_cy_cover, open_deal, open_larger_office, open_office, plan_json,
  prospect, reschedule_to, set_parent, summary, time_at, with_server,
}

test "a meeting that its new owner can't attend keeps its time and its host" with scenarios {
  with_server(() => {
    (boss, sam) = open_office()
    id = book_at(sam, prospect("Acme", "DE"), "ann", "03-02T10:00").text_at("id")
    _ = book_at(sam, prospect("Zeta", "FR"), "bo", "03-02T10:15")
    expect boss.put("/territories", plan_json("bo", "bo")).status() == 200
    expect summary(sam, id) == "bo ann former_owner needs_rescheduling"
    expect time_at(sam.get("/meetings/{id}"), "slot.start") == at("03-02T10:00")

    expect reschedule_to(sam, id, "ann", "03-02T11:00").text_at("error") == "wrong_host"
    expect reschedule_to(sam, id, "bo", "03-02T11:00").status() == 200
    expect summary(sam, id) == "bo bo owner booked"
  })
}

test "swapping territories swaps simultaneous meetings, and leaves past ones alone" with scenarios {
  with_server(() => {
    (boss, sam) = open_office()
    past = book_at(sam, prospect("Acme", "DE"), "ann", "03-01T10:00").text_at("id")
    acme = book_at(sam, prospect("Acme", "DE"), "ann", "03-02T10:00").text_at("id")
    zeta = book_at(sam, prospect("Zeta", "FR"), "bo", "03-02T10:00").text_at("id")
    scenarios.wait(1h)
    _ = boss.put("/territories", plan_json("bo", "ann"))
    expect summary(sam, past) == "ann ann owner past"
    expect summary(sam, acme) == "bo bo owner booked"
    expect summary(sam, zeta) == "ann ann owner booked"
  })
}

test "a deputy's cover lasts as long as the owner does" with scenarios {
  with_server(() => {
    (boss, sam) = open_office()
    let_cy_cover(boss)
    _ = add_absence(sam, "bo", "03-01T00:00", "04-01T00:00")
    covered = book_at(sam, prospect("Acme", "DE"), "cy", "03-02T10:00")
    id = covered.text_at("id")

    _ = boss.put("/territories", plan_json("ann", "ann"))
    expect summary(sam, id) == "ann cy deputy booked"
    _ = boss.put("/territories", plan_json("bo", "ann"))
    expect summary(sam, id) == "bo cy former_deputy needs_rescheduling"
    expect open_deal(boss, covered.text_at("company"), "cy").text_at("error") == "deputy_cannot_own"
  })
}

test "meetings follow mergers, spin-offs and deals" with scenarios {
  with_server(() => {
    (boss, sam) = open_office()
    first = book_at(sam, prospect("Acme", "DE"), "ann", "03-02T10:00")
    second = book_at(sam, prospect("Zeta", "FR"), "bo", "03-02T10:00")
    (acme, zeta) = (first.text_at("company"), second.text_at("company"))
    ids = [first.text_at("id"), second.text_at("id")]

    _ = set_parent(boss, zeta, acme)
    expect ids.map(id => summary(sam, id))
      == ["ann ann owner booked", "ann bo former_owner needs_rescheduling"]
    deal = open_deal(boss, zeta, "cy").text_at("id")
    expect ids.map(id => summary(sam, id))
      == ["cy cy owner booked", "cy bo former_owner needs_rescheduling"]

    // Zeta takes its deal with it.
    _ = boss.patch("/companies/{zeta}", `{"parent":null}`)
    expect ids.map(id => summary(sam, id)) == ["ann ann owner booked", "cy cy owner booked"]
    _ = boss.post("/deals/{deal}/close", "")
    expect ids.map(id => summary(sam, id)) == ["ann ann owner booked", "bo bo owner booked"]
  })
}

test "a mark outlasts later handovers, until one finds the owner free" with scenarios {
  with_server(() => {
    (boss, sam) = open_office()
    booked = book_at(sam, prospect("Acme", "DE"), "ann", "03-02T10:00")
    id = booked.text_at("id")
    in_the_way = book_at(sam, prospect("Zeta", "FR"), "bo", "03-02T10:00").text_at("id")
    for _ in 0..2 {
      expect boss.put("/territories", plan_json("bo", "bo")).text_at("needs_rescheduling.0.meeting")
        == id
    }

    deal = open_deal(boss, booked.text_at("company")).text_at("id")
    _ = sam.post("/meetings/{in_the_way}/cancel", "")
    expect summary(sam, id) == "bo ann former_owner needs_rescheduling"
    _ = scenes.close_deal(boss, deal)
    expect summary(sam, id) == "bo bo owner booked"
  })
}

test "an edit of domains alone hands nothing over, even if it's sent twice" with scenarios {
  with_server(() => {
    (boss, sam) = open_office()
    booked = book_at(sam, prospect("Acme", "DE"), "ann", "03-01T12:00")
    (id, path) = (booked.text_at("id"), "/companies/{booked.text_at("company")}")
    in_the_way = book_at(sam, prospect("Zeta", "FR"), "bo", "03-01T12:00").text_at("id")

    // The meeting either waits for Bo, or is hidden from the handover by a fast clock.
    error_of_clock = each(0h, 4h)
    scenarios.move_clock(error_of_clock)
    _ = boss.put("/territories", plan_json("bo", "bo"))
    scenarios.move_clock(-error_of_clock)
    _ = sam.post("/meetings/{in_the_way}/cancel", "")

    before = sam.get("/meetings/{id}").body
    for body in [
      `{"domains":["acme.com"]}`,
      `{"domains":["acme.com"]}`,
      `{"name":"Acme","domains":[]}`,
    ] {
      expect boss.patch(path, body).status() == 200 and sam.get("/meetings/{id}").body == before
    }

    expect boss.patch(path, each(`{}`, `{"employees":1,"domains":["acme.de"]}`)).status() == 200
    expect summary(sam, id) == "bo bo owner booked"
  })
}

test "an edit's preview shows a handover, unless it's of domains alone" with scenarios {
  with_server(() => {
    (boss, sam) = open_larger_office()
    booked = book_at(sam, prospect("Acme", "DE"), "ann", "03-02T10:00")
    (id, path) = (booked.text_at("id"), "/companies/{booked.text_at("company")}/preview")
    in_the_way = book_at(sam, prospect("Zeta", "FR"), "bo", "03-02T10:00").text_at("id")
    expect boss.put("/territories", plan_json("bo", "bo", fallback: "di")).status() == 200
    expect sam.post("/meetings/{in_the_way}/cancel", "").status() == 200

    for (body, expected) in [
      (`{"domains":[]}`, "needs_rescheduling"),
      (`{"name":"Acme","domains":["acme.com"]}`, "needs_rescheduling"),
      (`{}`, "move"),
      (`{"name":"Acme"}`, "move"),
      (`{"aliases":["Acme AG"],"domains":[]}`, "move"),
    ] {
      shown = boss.post(path, body)
      expect shown.text_at("{expected}.0.meeting") == id
      expect ["stay", "move", "needs_rescheduling"].sum(list => shown.int_at("{list}.size")) == 1
    }

    expect summary(sam, id) == "bo ann former_owner needs_rescheduling"
  })
}

test "a meeting that can't pass on doesn't stop two others from being swapped" with scenarios {
  with_server(() => {
    (boss, sam) = open_office()
    ids = [("JP", "cy"), ("DE", "ann"), ("FR", "bo")].map(((location, host)) => {
      book_at(sam, prospect("{location} Firm", location), host, "03-02T10:00").text_at("id")
    })

    // Bo can only take Cy's meeting if his own goes to Ann, and then he has to take hers.
    swapped = plan_json("bo", "ann").replace(`"fallback":"cy"`, `"fallback":"bo"`)
    expect boss.put("/territories", swapped).status() == 200
    expect ids.map(id => summary(sam, id))
      == ["bo cy former_owner needs_rescheduling", "bo bo owner booked", "ann ann owner booked"]
  })
}

test "saving the plan again hands over a meeting that a fast clock had hidden" with scenarios {
  with_server(() => {
    (boss, sam) = open_office()
    hidden = book_at(sam, prospect("Acme", "DE"), "ann", "03-01T12:00").text_at("id")
    scenarios.move_clock(4h)
    _ = boss.put("/territories", plan_json("bo", "bo"))
    scenarios.move_clock(-4h)

    // Until then the customer has two owners, which README.md warns the operator of.
    later = book_at(sam, prospect("Acme", "DE"), "bo", "03-02T12:00").text_at("id")
    expect [hidden, later].map(id => summary(sam, id))
      == ["ann ann owner booked", "bo bo owner booked"]
    _ = boss.put("/territories", plan_json("bo", "bo"))
    expect summary(sam, hidden) == "bo bo owner booked"
  })
}
