import server/scenarios
import ../samples { at }
import ../scenes {
  add_absence, ask, book_at, ids_at, open_deal, open_larger_office, open_office, owner_of, prospect,
  put_rep, reschedule_to, time_at, with_server,
}

test "only the owner's free times can be booked" with scenarios {
  with_server(() => {
    (_, sam) = open_office()
    acme = prospect("Acme", "DE")
    expect book_at(sam, acme, "bo", "03-02T09:00").text_at("error") == "wrong_host"
    expect book_at(sam, acme, "ann", "03-02T16:45").text_at("error") == "not_free"
    expect book_at(sam, acme, "ann", "03-02T09:05").status() == 400
    expect book_at(sam, acme, "ann", "03-01T09:00").status() == 400
    expect sam.get("/companies").int_at("items.size") == 0

    id = book_at(sam, acme, "ann", "03-02T09:00").text_at("id")
    expect sam.get("/meetings/{id}").text_at("ownership.rule.territory") == "Germany"
    expect book_at(sam, prospect("Zeta", "DE"), "ann", "03-02T09:15").text_at("error") == "not_free"
    expect time_at(ask(sam, acme, at("03-02T09:15")), "offer.times.0") == at("03-02T09:30")
  })
}

test "a deputy covers a meeting and never acquires the account" with scenarios {
  with_server(() => {
    (boss, sam) = open_office()
    acme = prospect("Acme", "DE")
    _ = put_rep(boss, "ann", deputy: "bo")
    _ = add_absence(sam, "ann", "03-01T00:00", "03-15T00:00")
    expect book_at(sam, acme, "cy", "03-01T10:00").text_at("error") == "wrong_host"
    expect book_at(sam, acme, "bo", "03-15T09:00").text_at("error") == "wrong_host"

    covered = book_at(sam, acme, "bo", "03-01T10:00")
    expect covered.text_at("host_role") == "deputy" and covered.text_at("ownership.owner") == "ann"

    scenarios.wait(2h)
    company = covered.text_at("company")
    lyon =
      book_at(sam, prospect("Acme Lyon", "FR", company), "ann", "03-15T09:00").text_at("company")
    expect owner_of(sam, company) == "ann"
    expect open_deal(boss, lyon, "bo").text_at("error") == "deputy_cannot_own"
    expect open_deal(boss, lyon).text_at("rep") == "ann"
  })
}

test "an absence flags a meeting and keeps its time, until someone reschedules it" with scenarios {
  with_server(() => {
    (_, sam) = open_office()
    id = book_at(sam, prospect("Acme", "DE"), "ann", "03-02T09:00").text_at("id")
    other = book_at(sam, prospect("Zeta", "FR"), "bo", "03-02T09:00").text_at("id")
    expect sam.get("/meetings?owner=bo").text_at("items.0.id") == other
    expect sam.get("/meetings?host=cy").int_at("items.size") == 0

    _ = add_absence(sam, "ann", "03-01T00:00", "03-02T09:10")
    flagged = sam.get("/meetings?status=needs_rescheduling")
    expect flagged.int_at("items.size") == 1 and flagged.text_at("items.0.id") == id
    expect time_at(flagged, "items.0.slot.start") == at("03-02T09:00")

    // The meeting doesn't stand in its own way.
    expect time_at(sam.get("/meetings/{id}/offer"), "times.0") == at("03-02T09:15")
    expect reschedule_to(sam, id, "ann", "03-02T09:00").text_at("error") == "not_free"
    moved = reschedule_to(sam, id, "ann", "03-02T09:15")
    expect moved.text_at("status") == "booked" and time_at(moved, "slot.start") == at("03-02T09:15")
    expect time_at(moved, "reschedulings.0.previous.start") == at("03-02T09:00")
  })
}

test "canceling frees the time, and a canceled or past meeting can't change" with scenarios {
  with_server(() => {
    (_, sam) = open_office()
    first = book_at(sam, prospect("Acme", "DE"), "ann", "03-01T10:00").text_at("id")
    expect sam.post("/meetings/{first}/cancel", "").text_at("status") == "canceled"
    second = book_at(sam, prospect("Zeta", "DE"), "ann", "03-01T10:00").text_at("id")

    scenarios.wait(1h)
    expect sam.get("/meetings/{second}").text_at("status") == "past"
    expect time_at(ask(sam, prospect("Acme", "DE")), "offer.times.0") == at("03-01T10:30")
    for id in [first, second] {
      expect reschedule_to(sam, id, "ann", "03-02T09:00").text_at("error") == "not_upcoming"
      expect sam.post("/meetings/{id}/cancel", "").text_at("error") == "not_upcoming"
    }
  })
}

test "a list filters by status, refuses a bad value, and ignores an unknown name" with scenarios {
  with_server(() => {
    (_, sam) = open_larger_office()
    acme = book_at(sam, prospect("Acme", "DE"), "ann", "03-02T10:00").text_at("id")
    zeta = book_at(sam, prospect("Zeta", "FR"), "bo", "03-02T11:00").text_at("id")
    expect sam.post("/meetings/{acme}/cancel", "").status() == 200

    expect ids_at(sam.get("/meetings?status=canceled"), "items") == [acme]
    expect ids_at(sam.get("/meetings?status=booked"), "items") == [zeta]
    expect ids_at(sam.get("/meetings?ownr=ann"), "items") == [acme, zeta]
    for query in ["status=late", "limit=0", "limit=201"] {
      expect sam.get("/meetings?{query}").status() == 400
    }
  })
}

test "a list goes on from its cursor, even as time passes" with scenarios {
  with_server(() => {
    (_, sam) = open_office()
    ids = ["03-02T10:00", "03-02T11:00"].map(
      start => book_at(sam, prospect("Acme", "DE"), "ann", start).text_at("id")
    )
    first = sam.get("/meetings?limit=1")
    scenarios.wait(1h)
    second = sam.get("/meetings?limit=1&cursor={first.text_at("next")}")
    expect [first.text_at("items.0.id"), second.text_at("items.0.id")] == ids
  })
}

test "a meeting that missed a handover while the clock was fast is rescheduled with today's owner"
    with scenarios {
  with_server(() => {
    (boss, sam) = open_office()
    id = book_at(sam, prospect("Acme", "DE"), "ann", "03-01T12:00").text_at("id")
    scenarios.move_clock(4h)
    expect boss.put("/territories", scenes.plan_json("bo", "bo")).int_at("move.size") == 0
    scenarios.move_clock(-4h)
    expect reschedule_to(sam, id, "ann", "03-02T10:00").text_at("error") == "wrong_host"
    expect sam.get("/meetings/{id}/offer").text_at("host") == "bo"
    expect reschedule_to(sam, id, "bo", "03-02T10:00").text_at("ownership.owner") == "bo"
  })
}

test "all of a meeting's 50 reschedulings stay on record, through a handover and a cancellation"
    with scenarios {
  with_server(() => {
    (boss, sam) = open_office()
    starts = ["03-02T09:00", "03-02T10:00", "03-02T11:00"]
    booked = book_at(sam, prospect("Acme", "DE"), "ann", starts[0])
    id = booked.text_at("id")
    for count in 1..=50 {
      if count == 3 {
        expect boss.put("/territories", scenes.plan_json("bo", "bo")).status() == 200
      }

      host = if count < 3 { "ann" } else { "bo" }
      expect reschedule_to(sam, id, host, starts[count % 3]).status() == 200
    }

    expect reschedule_to(sam, id, "bo", starts[0]).text_at("error") == "too_many_reschedulings"
    canceled = boss.post("/meetings/{id}/cancel", "")
    expect canceled.int_at("reschedulings.size") == 50
    for index in 0..50 {
      expect time_at(canceled, "reschedulings.{index}.previous.start") == at(starts[index % 3])
      expect canceled.text_at("reschedulings.{index}.user") == booked.text_at("booked_by")
    }
  })
}

test "a prospect's domain is saved only if its company is new" with scenarios {
  with_server(() => {
    (_, sam) = open_office()
    for (domain, start, status) in [
      ("kim@acme.com", "09:00", 400),
      ("WWW.Acme.com", "09:00", 201),
      ("acme.de", "10:00", 201),
      ("acme", "11:00", 400),
    ] {
      about = json.object().put("company", "Acme").put("location", "DE").put("employees", 9)
      inquiry = json.object().object("prospect", about.put("domain", domain))
      expect sam.post("/offers", inquiry.finish()).status() == if status == 400 { 400 } else { 200 }
      meeting = inquiry.put("contact", "Kim").put("host", "ann").put("start", at("03-02T{start}"))
      expect sam.post("/meetings", meeting.finish()).status() == status
    }

    expect sam.get("/companies").json_at("items.0.domains") == `["acme.com"]`
  })
}
