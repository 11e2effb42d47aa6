import server/scenarios
import ../samples { at }
import ../scenes {
  add_absence, add_company, ask, booking_body, ids_at, open_office, prospect, put_rep, set_domains,
  time_at, with_server,
}

test "a prospect is offered its owner's times, and asking saves nothing" with scenarios {
  with_server(() => {
    (_, sam) = open_office()
    reply = ask(sam, prospect("Acme", "DE-BY"))
    expect reply.json_at("ownership")
      == `{"owner":"ann","rule":{"kind":"territory","territory":"Germany"}}`
    expect reply.text_at("offer.host") == "ann"
    expect time_at(reply, "offer.times.0") == at("03-01T09:15")
    expect sam.get("/companies").int_at("items.size") == 0
  })
}

test "the record decides for a known company, and the parent for a new branch" with scenarios {
  with_server(() => {
    (boss, sam) = open_office()
    (acme, zeta) = (add_company(boss, "Acme", "DE"), add_company(boss, "Zeta", "FR"))
    expect ask(sam, prospect(" ACME.", "FR")).text_at("ownership.owner") == "ann"
    expect ask(sam, prospect("Acme", "FR", zeta)).text_at("error") == "other_family"

    unlinked = ask(sam, prospect("Acme Lyon", "FR"))
    expect unlinked.text_at("ownership.owner") == "bo"
      and unlinked.text_at("lookalikes.0.id") == acme
    linked = ask(sam, prospect("Acme Lyon", "FR", acme))
    expect linked.text_at("ownership.owner") == "ann" and linked.int_at("lookalikes.size") == 0
  })
}

test "a customer has one owner however its name is punctuated" with scenarios {
  with_server(() => {
    (boss, sam) = open_office()
    for (saved, entered) in [
      ("Wal-Mart", "Walmart"),
      ("ATT", "AT&T"),
      ("St. Gobain", "St.Gobain"),
      ("McDonald's", "McDonald´s"),
      ("O'Reilly", "O‘Reilly"),
      ("Acme", "Acme™"),
    ] {
      id = add_company(boss, saved, "DE")
      reply = ask(sam, prospect(entered, "FR"))
      expect reply.text_at("ownership.owner") == "ann" and reply.text_at("company_id") == id
    }
  })
}

test "a branch's likely parent is suggested, however many names begin alike" with scenarios {
  with_server(() => {
    (boss, sam) = open_office()
    electric = add_company(boss, "General Electric", "US")
    for index in 0..10 {
      _ = add_company(boss, "General Electric {index}", "US", parent: electric)
    }

    motors = add_company(boss, "General Motors", "DE")
    expect ask(sam, prospect("General Motors France", "FR")).text_at("lookalikes.0.id") == motors

    walmart = add_company(boss, "Wal-Mart", "DE")
    expect ask(sam, prospect("Walmart France", "FR")).text_at("lookalikes.0.id") == walmart
  })
}

test "companies that share a domain are suggested first, oldest first" with scenarios {
  with_server(() => {
    (boss, sam) = open_office()
    ids = ["Groupe", "Acme", "Brio", "Kaito"].map(name => add_company(boss, name, "DE"))
    _ = set_domains(boss, ids[1], ["acme.com"])
    _ = set_domains(boss, ids[2], ["brio.com", "acme.com", "acme.com"])
    _ = set_domains(boss, ids[3], ["eu.acme.com", "acme.de"])
    expect ids_at(ask(sam, prospect("Groupe Acme", "FR", domain: "acme.com")), "lookalikes")
      == [ids[1], ids[2], ids[0]]
    expect ids_at(ask(sam, prospect("Nova", "FR", ids[1], "acme.com")), "lookalikes") == [ids[2]]

    // For a company that's on record, only the saved domains count.
    expect ids_at(ask(sam, prospect("Brio", "FR", domain: "acme.de")), "lookalikes") == [ids[1]]
  })
}

test "free mail domains are saved, but never match" with scenarios {
  with_server(() => {
    (boss, sam) = open_office()
    brio = add_company(boss, "Brio", "FR")
    for domain in ["gmail.com", "outlook.com", "hotmail.com", "yahoo.com", "yahoo.fr"] {
      expect set_domains(boss, brio, [domain]).text_at("domains.0") == domain
      expect ask(sam, prospect("Kaito", "JP", domain: domain)).int_at("lookalikes.size")
        == if domain == "yahoo.fr" { 1 } else { 0 }
    }
  })
}

test "a company that's found by many aliases takes only one of the ten places" with scenarios {
  with_server(() => {
    (boss, sam) = open_office()
    first = add_company(boss, "Nova", "DE")
    aliases = List.filled_by(12, index => "Nova" + " a".repeat(index + 1))
    _ = boss.patch("/companies/{first}", json.object().put("aliases", aliases).finish())
    last = add_company(boss, "Nova" + " b".repeat(20), "DE")
    expect ids_at(ask(sam, prospect("Nova Paris", "FR")), "lookalikes") == [first, last]
  })
}

test "a name with other accents is another company, but is suggested" with scenarios {
  with_server(() => {
    (boss, sam) = open_office()
    nestle = add_company(boss, "Nestlé", "DE")
    bank = add_company(boss, "Societe Generale", "DE")
    _ = boss.patch("/companies/{bank}", `{"aliases":["Crédit du Nord"]}`)
    for (entered, known) in [
      ("Nestle", nestle),
      ("Nestle France", nestle),
      ("Société Générale Lyon", bank),
      ("Credit du Nord Lille", bank),
    ] {
      reply = ask(sam, prospect(entered, "FR"))
      expect reply.text_at("ownership.owner") == "bo" and not reply.contains("company_id")
      expect reply.int_at("lookalikes.size") == 1 and reply.text_at("lookalikes.0.id") == known
    }

    expect scenes.book_at(sam, prospect("Nestle", "FR"), "bo", "03-02T10:00", [nestle])
        .text_at("company")
      != nestle
  })
}

test "a deputy is offered only if the wait is too long and they're free sooner" with scenarios {
  with_server(() => {
    (boss, sam) = open_office()
    (acme, from) = (prospect("Acme", "DE"), at("03-02T09:00"))
    expect put_rep(boss, "ann", deputy: "bo").status() == 200

    _ = add_absence(sam, "ann", "03-02T00:00", "03-09T09:00")  // The wait is exactly seven days.
    expect ask(sam, acme, from).text_at("offer.host") == "ann"

    _ = add_absence(sam, "ann", "03-09T09:00", "03-09T09:01")
    covered = ask(sam, acme, from)
    expect covered.text_at("offer.host") == "bo" and covered.text_at("ownership.owner") == "ann"
    expect time_at(covered, "offer.times.0") == from
    expect time_at(covered, "offer.owner_next_free") == at("03-09T09:15")

    _ = add_absence(sam, "bo", "03-02T00:00", "03-09T09:15")
    expect ask(sam, acme, from).text_at("offer.host") == "ann"
  })
}

test "the owner's own limit on waiting decides when a deputy is offered and booked" with scenarios {
  with_server(() => {
    (boss, sam) = open_office()
    (acme, from, days) = (prospect("Acme", "DE"), at("03-02T09:00"), each(0, 2, 30, 365))
    _ = put_rep(boss, "bo", max_wait_days: 10)
    _ = put_rep(boss, "ann", deputy: "bo", max_wait_days: days)
    cover = booking_body(acme, "bo", "03-02T09:00").put("from", from).finish()
    for (longer, host, status) in [(0m, "ann", 409), (1m, "bo", 201)] {
      absence = json.object().put("start", from - 1h).put("end", from + 24h * days + longer)
      _ = sam.post("/reps/ann/absences", absence.finish())
      expect ask(sam, acme, from).text_at("offer.host") == host
      expect sam.post("/meetings", cover).status() == status
    }
  })
}

test "a deputy covers for an owner with no time all year, but the deputy's deputy doesn't"
    with scenarios {
  with_server(() => {
    (boss, sam) = open_office()
    acme = prospect("Acme", "DE")
    for (rep, deputy) in [("ann", "bo"), ("bo", "cy")] { _ = put_rep(boss, rep, deputy: deputy) }
    years = `{"start":"2027-01-01T00:00:00Z","end":"2030-01-01T00:00:00Z"}`
    _ = sam.post("/reps/ann/absences", years)
    expect ask(sam, acme).text_at("offer.host") == "bo"

    _ = sam.post("/reps/bo/absences", years)
    expect ask(sam, acme).json_at("offer") == `{"host":"ann","is_deputy":false,"times":[]}`
    expect scenes.book_at(sam, acme, "cy", "03-02T09:00").text_at("error") == "wrong_host"
  })
}

test "an offer needs a plan, and is never in the past or absurdly far ahead" with scenarios {
  with_server(() => {
    acme = prospect("Acme", "DE")
    expect ask(scenes.log_in("boss"), acme).text_at("error") == "no_plan"
    (_, sam) = open_office()
    expect time_at(ask(sam, acme, Moment.epoch()), "offer.times.0") == at("03-01T09:15")
    expect ask(sam, acme, Moment.from_seconds(253_402_300_799)).status() == 400
  })
}
