import random
import tasks
import server/scenarios
import ./companies { Company }
import ./deals { Deal }
import ./domains { Domain }
import ./ownership { Ownership }
import ./rival_model { Market }
import ./samples { at, slot_at }
import ./scenes {
  add_company, ask, book_at, booking_body, ids_at, let_cy_cover, open_larger_office, prospect,
  reschedule_to, set_domains, with_server,
}
import ./territories { Plan, Territory }

fn id_of(index: Int) -> Text { index.zero_pad(2) }

fn stored(market: Market) -> State {
  var state = State {}
  germany = Territory { name: "Germany", rep: "ann", locations: ["DE"] }
  france = Territory { name: "France", rep: "bo", locations: ["FR"] }
  state.plans.put(1, Plan { territories: [germany, france], fallback: "cy" })
  for index, firm in market.firms {
    state.companies.put(id_of(index), Company {
      name: firm.name.join(" "),
      location: firm.country,
      employees: 9,
      parent: firm.parent.map(it => id_of(it)),
      aliases: firm.aliases.map(it => it.join(" ")),
      domains: firm.domains.map(it => Domain.read(it) else panic("that's a domain")),
    })
  }

  for index, deal in market.deals {
    (company, rep) = (id_of(deal.0), deal.1)
    state.deals.put(id_of(index), Deal { company, title: "Pilot", rep, opened_at: Moment.epoch() })
  }

  for (one, other) in market.rulings {
    state.rulings.put(rulings.key(id_of(one), id_of(other)), rulings.Ruling {})
  }

  state
}

test "lookalikes and rivals are a plain search's, whatever a finder has read before" (seed: Int) {
  set_time_limit(2m)
  var rng = random.new(seed)
  size = 1 + rng.below(60)
  market = rival_model.draw_market(edit rng, size)
  state = stored(market)
  var finder = Finder(state)
  for turn in 0..12 {
    firm = if turn == 5 { 0 } else { rng.below(size) }
    expect prospects.lookalikes(state.companies, id_of(firm))
      == market.lookalikes(firm).first_items(10).map(it => id_of(it))
    expected = market.rivals(firm).map(it => {
      Rival { id: id_of(it), name: market.firms[it].name.join(" "), owner: market.owner(it) }
    })

    expect finder.rivals_of(state, id_of(firm)) == expected
    expect of_company(state, id_of(firm)) == expected
  }
}

test "clashes are a plain search's, whichever companies have meetings" (seed: Int) {
  set_time_limit(2m)
  var rng = random.new(seed)
  size = 1 + rng.below(30)
  market = rival_model.draw_market(edit rng, size)
  var state = stored(market), booked = List<Int>()
  for index in 0..rng.below(10) {
    (firm, is_past, is_canceled) = (rng.below(size), rng.below(4) == 0, rng.below(4) == 0)
    if not is_past and not is_canceled { booked.push(firm) }
    state.meetings.put(id_of(index), Meeting {
      company: id_of(firm),
      contact: "Kim",
      slot: slot_at("03-0{if is_past { 1 } else { 3 }}T1{index}:00"),
      ownership: Ownership { owner: market.owner(firm), rule: :fallback },
      host: market.owner(firm),
      host_role: :owner,
      booked_by: "sam",
      canceled_by: if is_canceled { "sam" } else { none },
    })
  }

  var listed = List<Clash>(), cursor = ""
  loop {
    page = clashes(state, at("03-02T09:00"), cursor, 1 + rng.below(5))
    listed.extend(page.items)
    cursor = page.next else break
  }

  expect listed.map(it => (it.id, it.owner, it.rivals.map(rival => rival.id)))
    == market.clashes(booked).map(firm => {
      (id_of(firm), market.owner(firm), market.rivals(firm).map(it => id_of(it)))
    })
}

test "a rival may lie beyond the ten lookalikes, and those with a domain come first"
    with scenarios {
  with_server(() => {
    (boss, sam) = open_larger_office()
    novas = List.filled_by(
      13,
      at => add_company(boss, "Nova {at + 1}", if at < 12 { "DE" } else { "JP" }),
    )
    _ = set_domains(boss, novas[11], ["nova.example"])

    berlin = ask(sam, prospect("Nova Berlin", "DE"))
    expect ids_at(berlin, "lookalikes") == novas[..10]
    expect berlin.json_at("rivals")
      == `[{"id":"ID","name":"Nova 13","owner":"di"}]`.replace("ID", novas[12])

    paris = prospect("Nova Paris", "FR", domain: "nova.example")
    listed: List<Text> = [novas[11]] + novas[..9]
    for list in ["lookalikes", "rivals"] { expect ids_at(ask(sam, paris), list) == listed }
    expect book_at(sam, paris, "bo", "03-02T10:00", listed[..9])
      .text_at("message")
      .contains(novas[8])
    expect book_at(sam, paris, "bo", "03-02T10:00", listed).status() == 201
  })
}

test "a new customer with a rival's domain is refused, and booked as its branch" with scenarios {
  with_server(() => {
    (_, sam) = open_larger_office()
    acme = book_at(sam, prospect("Acme", "DE", domain: "WWW.Acme.com"), "ann", "03-02T10:00")
      .text_at("company")
    groupe = prospect("Groupe Acme", "FR", domain: "acme.com")
    offered = ask(sam, groupe)
    expect offered.text_at("ownership.owner") == "bo" and offered.text_at("rivals.0.owner") == "ann"
    for list in ["lookalikes", "rivals"] { expect ids_at(offered, list) == [acme] }

    refused = book_at(sam, groupe, "bo", "03-02T10:00")
    expect refused.status() == 409 and refused.text_at("error") == "possible_relative"
    expect ids_at(sam.get("/companies"), "items") == [acme]
    expect sam.get("/meetings").int_at("items.size") == 1
    expect book_at(sam, prospect("Groupe Acme", "FR", acme, "acme.com"), "ann", "03-02T11:00")
        .status()
      == 201
  })
}

test "a booking has to answer for the rivals of that moment, and its meeting keeps the answer"
    with scenarios {
  with_server(() => {
    (_, sam) = open_larger_office()
    acme = book_at(sam, prospect("Acme", "DE"), "ann", "03-02T10:00").text_at("company")
    france = prospect("Acme France", "FR")
    expect ids_at(ask(sam, france), "rivals") == [acme]
    japan =
      book_at(sam, prospect("Acme Japan", "JP"), "di", "03-02T10:00", [acme]).text_at("company")

    expect not book_at(sam, france, "bo", "03-02T10:00").text_at("message").contains(japan)
    refused = book_at(sam, france, "bo", "03-02T10:00", [acme])
    expect refused.status() == 409 and refused.text_at("error") == "possible_relative"
    for part in ["Acme Japan", japan[..], " di "] {
      expect refused.text_at("message").contains(part)
    }

    booked = book_at(sam, france, "bo", "03-02T10:00", [japan, acme])
    id = booked.text_at("id")
    for shown in [booked, reschedule_to(sam, id, "bo", "03-03T10:00"), sam.get("/meetings/{id}")] {
      expect shown.json_at("unrelated_to") == json.encode([japan, acme])
    }
  })
}

test "only an otherwise valid booking of a new customer is refused for a rival" with scenarios {
  with_server(() => {
    (boss, sam) = open_larger_office()
    (_, brio) = (add_company(boss, "Acme", "DE"), add_company(boss, "Brio", "FR"))
    france = prospect("Acme France", "FR")
    expect book_at(sam, france, "ann", "03-02T10:00").text_at("error") == "wrong_host"
    expect book_at(sam, france, "bo", "03-02T20:00").text_at("error") == "not_free"
    expect book_at(sam, france, "bo", "03-01T08:00").status() == 400

    // First it's a new branch of a third company, and then it's on record.
    expect book_at(sam, prospect("Acme France", "FR", brio), "bo", "03-02T10:00").status() == 201
    expect book_at(sam, prospect("Acme", "DE"), "ann", "03-02T10:00").status() == 201
  })
}

test "an answer is up to ten companies' ids, and nothing else" with scenarios {
  with_server(() => {
    (boss, sam) = open_larger_office()
    acme = add_company(boss, "Acme", "DE")
    meeting = booking_body(prospect("Acme", "DE"), "ann", "03-02T10:00")
    body = meeting.put("unrelated_to", "IDS").finish()
    eleven = json.encode(List.filled(11, acme))
    for ids in [
      eleven[..],
      `["ACME","nobody"]`,
      `["Acme"]`,
      `[""]`,
      `[1]`,
      `[null]`,
      `"ACME"`,
      "null",
    ] {
      expect sam.post("/meetings", body.replace(`"IDS"`, ids.replace("ACME", acme))).status() == 400
    }

    expect sam.post("/meetings", body.replace(`"IDS"`, json.encode(List.filled(10, acme)))).status()
      == 201
  })
}

test "of two lookalikes that are booked at once with two owners, one is refused" with scenarios {
  with_server(() => {
    (_, sam) = open_larger_office()
    replies = simulate(only: [], () => tasks.map_index(2, i => {
      if i == 0 {
        book_at(sam, prospect("Acme", "DE"), "ann", "03-02T10:00")
      } else {
        book_at(sam, prospect("Acme France", "FR"), "bo", "03-02T10:00")
      }
    }))

    expect replies.map(it => it.status()).sorted() == [201, 409]
    expect replies.any(it => it.contains("possible_relative"))
    expect sam.get("/companies").int_at("items.size") == 1
  })
}

test "a covered account is still its owner's, so a deputy's own lookalike is a rival"
    with scenarios {
  with_server(() => {
    (boss, sam) = open_larger_office()
    let_cy_cover(boss, until: "03-22T00:00")
    expect book_at(sam, prospect("Acme", "DE"), "cy", "03-02T10:00").status() == 201
    japan = add_company(boss, "Acme Japan", "JP")
    expect scenes.open_deal(boss, japan, "cy").status() == 201

    offered = ask(sam, prospect("Acme Bayern", "DE"))
    expect offered.text_at("offer.host") == "cy" and offered.text_at("rivals.0.owner") == "cy"
    expect ids_at(offered, "rivals") == [japan]
  })
}

test "Salesforce is a rival of Salesforce.com, and Salesforcecom is that company" with scenarios {
  with_server(() => {
    (_, sam) = open_larger_office()
    dotted = book_at(sam, prospect("Salesforce.com", "DE"), "ann", "03-02T10:00").text_at("company")
    bare = prospect("Salesforce", "FR")
    offered = ask(sam, bare)
    expect offered.text_at("ownership.owner") == "bo"
    for list in ["lookalikes", "rivals"] { expect ids_at(offered, list) == [dotted] }

    refused = book_at(sam, bare, "bo", "03-02T10:00")
    expect refused.status() == 409 and refused.text_at("error") == "possible_relative"
    expect ids_at(sam.get("/companies?like=Salesforce"), "items") == [dotted]
    expect book_at(sam, bare, "bo", "03-02T10:00", [dotted]).status() == 201
    expect scenes.clashes(sam)
      == ["Salesforce.com (ann): Salesforce (bo)", "Salesforce (bo): Salesforce.com (ann)"]

    joined = ask(sam, prospect("Salesforcecom", "FR"))
    expect joined.text_at("company_id") == dotted and joined.text_at("ownership.owner") == "ann"
  })
}

test "a dot separates the words of saved names and aliases, but not initials" with scenarios {
  with_server(() => {
    (boss, sam) = open_larger_office()
    ids = ["Amazon.com, Inc.", "Booking France", "E.ON", "Zeta"].map(
      name => add_company(boss, name, "DE")
    )
    expect boss.patch("/companies/{ids[3]}", `{"aliases":["Hotels.com"]}`).status() == 200
    scenarios.start([])
    for index, name in ["Amazon France", "Booking.com", "EON Italia", "Hotels Paris"] {
      expect ids_at(ask(sam, prospect(name, "FR")), "lookalikes") == [ids[index]]
    }

    expect ids_at(ask(sam, prospect("E Corp", "FR")), "lookalikes").is_empty()
  })
}
