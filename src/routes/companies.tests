import random
import tasks
import server/scenarios { TestClient }
import ../scenes {
  add_company, book_at, booking_body, let_cy_cover, log_in, open_larger_office, open_office,
  prospect, set_domains, set_parent, snapshot, with_server,
}

test "a family has every branch at any depth, and can't loop" with scenarios {
  with_server(() => {
    boss = log_in("boss")
    acme = add_company(boss, "Acme", "DE")
    france = add_company(boss, "Acme France", "FR", parent: acme)
    lyon = add_company(boss, "Soieries de Lyon", "FR", parent: france)
    texas = add_company(boss, "Acme Texas", "US-TX", parent: acme)
    expect boss.get("/companies/{lyon}").text_at("family.head") == acme
    expect boss.get("/companies/{lyon}").json_at("family.members")
      == json.encode([acme, france, texas, lyon])
    expect boss.get("/companies?like=ACME+Spain").int_at("items.size") == 3

    expect set_parent(boss, acme, lyon).text_at("error") == "parent_loop"
    expect set_parent(boss, acme, acme).text_at("error") == "parent_loop"
    expect set_parent(boss, acme, "nobody").status() == 400

    expect boss.patch("/companies/{france}", `{"parent":null}`).status() == 200
    expect boss.get("/companies/{lyon}").text_at("family.head") == france
  })
}

test "a name or an alias belongs to one company, however it's spelled" with scenarios {
  with_server(() => {
    boss = log_in("boss")
    (acme, zeta) = (add_company(boss, "Acme", "DE"), add_company(boss, "Zeta", "DE"))
    expect boss.patch("/companies/{acme}", `{"aliases":["Acme, Inc.","ACME"]}`).status() == 200
    expect boss.patch("/companies/{zeta}", `{"name":"acme inc"}`).text_at("error") == "name_taken"
    expect boss.patch("/companies/{zeta}", `{"aliases":["Ac-Me"]}`).text_at("error") == "name_taken"
    expect boss.post("/companies", `{"name":"ZE TA","location":"FR","employees":1}`)
        .text_at("error")
      == "name_taken"
    expect boss.patch("/companies/{zeta}", `{"employees":-1}`).status() == 400
  })
}

test "managers give a company up to 50 domains, which others may share" with scenarios {
  with_server(() => {
    (boss, sam) = open_office()
    added = boss.post(
      "/companies",
      `{"name":"Acme","location":"DE","employees":9,"domains":["WWW.Acme.com"]}`,
    )
    expect added.json_at("domains") == `["acme.com"]`
    zeta = add_company(boss, "Zeta", "DE")
    expect sam.get("/companies/{zeta}").json_at("domains") == "[]"

    most: List<Text> = List.filled_by(49, index => "zeta{index}.de") + ["acme.com"]
    expect set_domains(sam, zeta, most).status() == 403
    expect set_domains(boss, zeta, most).status() == 200
    expect set_domains(boss, zeta, most + ["zeta.com"]).status() == 400
    expect set_domains(boss, zeta, ["zeta.com", "zeta"]).text_at("field") == "domains[1]"

    expect boss.patch("/companies/{zeta}", `{"employees":1}`).status() == 200
    scenarios.kill()
    scenarios.start([])
    expect sam.get("/companies/{zeta}").json_at("domains") == json.encode(most)
  })
}

test "a search finds a name without its accents or its hyphen" with scenarios {
  with_server(() => {
    boss = log_in("boss")
    for name in ["Nestlé", "Wal-Mart", "Müller"] { _ = add_company(boss, name, "DE") }
    for (like, name) in [("Nestle", "Nestlé"), ("Walmart", "Wal-Mart"), ("Muller", "Müller")] {
      found = boss.get("/companies?like={like}")
      expect found.int_at("items.size") == 1 and found.text_at("items.0.name") == name
    }

    expect boss.get("/companies?like=Mueller").int_at("items.size") == 0
  })
}

// A name as it's typed, with the bare letters of its first word and of all of it.
data Sample { typed: Text, first_word: Text, whole: Text }

fn sample(edit rng: random.Rng) -> Sample {
  var typed = "", bare = ""
  for _ in 0..=rng.below(3) {
    (letters, spellings) =
      [("ne", ["ne", "Né", "n\u{303}e"]), ("mu", ["MU", "mü", "mứ"])][rng.below(2)]
    gap = ["", " ", "-"][rng.below(3)]
    typed.add(spellings[rng.below(3)] + gap)
    bare.add(letters + gap.replace("-", " "))
  }

  Sample { typed, first_word: bare.cut(' ').0, whole: bare.replace(" ", "") }
}

data Found { id: Text }
data FoundPage is json.Json { items: List<Found>, next: Text? }

// Follows the cursors to the end, and returns the ids on each page.
fn pages_like(user: TestClient, name: Str, limit: Int) -> List<List<Text>> {
  var pages = List<List<Text>>(), cursor = "nonsense"
  loop {
    reply = user.get("/companies?like={name.percent_encode()}&limit={limit}&cursor={cursor}")
    page = json.try_decode<FoundPage>(reply.body) else panic("that's a page")
    pages.push(page.items.map(it => it.id))
    cursor = page.next else return pages
  }
}

test "a search lists each company with the same first word or whole name once, accents aside" (
  seed: Int,
) with scenarios {
  set_time_limit(5m)
  with_server(() => {
    boss = log_in("boss")
    var rng = random.new(seed), known = List<(Text, List<Sample>)>()
    for _ in 0..20 {
      samples = List.filled_by(1 + rng.below(2), _ => sample(edit rng))
      aliases = samples[1..].map(it => it.typed)
      company = json.object().put("name", samples[0].typed).put("aliases", aliases)
      reply = boss.post("/companies", company.put("location", "DE").put("employees", 9).finish())
      if reply.status() == 201 {
        known.push((reply.text_at("id"), samples))
      } else {
        expect reply.text_at("error") == "name_taken"
      }
    }

    for _ in 0..10 {
      (asked, limit) = (sample(edit rng), 1 + rng.below(6))
      alike = known.filter(((_, samples)) => {
        samples.any(it => it.first_word == asked.first_word or it.whole == asked.whole)
      })

      pages = pages_like(boss, asked.typed, limit)
      expect pages.flat_map(it => it) == alike.map(it => it.0)
      expect pages.size == max(alike.size.ceil_div(limit), 1) and pages.all(it => it.size <= limit)
    }
  })
}

fn link_to(parent: Str) -> Text { json.object().put("parent", parent).finish() }

test "a link's preview changes nothing, and the link is refused once that's outdated"
    with scenarios {
  with_server(() => {
    (boss, sam) = open_larger_office()
    (acme, france) = (add_company(boss, "Acme", "DE"), add_company(boss, "Acme France", "FR"))
    staying = book_at(sam, prospect("Acme", "DE"), "ann", "03-02T10:00").text_at("id")
    blocked = book_at(sam, prospect("Acme France", "FR"), "bo", "03-02T10:00").text_at("id")
    moving = book_at(sam, prospect("Acme France", "FR"), "bo", "03-03T10:00").text_at("id")
    _ = book_at(sam, prospect("Zeta", "FR"), "bo", "03-04T10:00")
    (path, link, before) = ("/companies/{france}", link_to(acme), snapshot(sam))

    expect sam.post("{path}/preview", link).status() == 403
    shown = boss.post("{path}/preview", link)
    for (list, id) in [("stay", staying), ("move", moving), ("needs_rescheduling", blocked)] {
      expect shown.int_at("{list}.size") == 1 and shown.text_at("{list}.0.meeting") == id
    }

    expect snapshot(sam) == before
    _ = sam.post("/meetings/{moving}/cancel", "")
    canceled = snapshot(sam)
    fresh = "fingerprint={boss.post("{path}/preview", link).text_at("fingerprint")}"
    for (query, status, code) in [
      ("fingerprint={shown.text_at("fingerprint")}", 409, "preview_outdated"),
      ("fingerprint=", 409, "preview_outdated"),
      ("dry_run=true", 400, "unknown_name"),
      ("{fresh}&force=1", 400, "unknown_name"),
    ] {
      refused = boss.patch("{path}?{query}", link)
      expect refused.status() == status and refused.text_at("error") == code
      expect snapshot(sam) == canceled
    }

    applied = boss.patch("{path}?{fresh}", link)
    expect applied.body == sam.get("/companies").json_at("items.1")
      and applied.text_at("parent") == acme
    for id in [staying, blocked] {
      meeting = sam.get("/meetings/{id}")
      expect meeting.text_at("ownership.owner") == "ann"
      expect meeting.text_at("slot.start") == "2027-03-02T10:00:00.000Z"
    }

    expect scenes.clashes(sam).is_empty()
  })
}

test "a fingerprint is for one edit of one company, as that was when it was previewed"
    with scenarios {
  with_server(() => {
    (boss, sam) = open_larger_office()
    ids = ["Acme", "Brio", "Kaito"].map(name => add_company(boss, name, "DE"))
    (path, link) = ("/companies/{ids[1]}", link_to(ids[0]))
    check = "?fingerprint={boss.post("{path}/preview", link).text_at("fingerprint")}"
    expect boss.patch("/companies/{ids[2]}{check}", link).text_at("error") == "preview_outdated"
    expect boss.patch(path + check, link_to(ids[2])).text_at("error") == "preview_outdated"

    // A new meeting that would stay is no obstacle.
    expect book_at(sam, prospect("Acme", "DE"), "ann", "03-02T10:00").status() == 201
    expect boss.patch(path + check, link).status() == 200
    expect boss.patch(path + check, link).text_at("error") == "preview_outdated"
  })
}

test "a preview is refused just as the edit is" with scenarios {
  with_server(() => {
    (boss, sam) = open_larger_office()
    let_cy_cover(boss, until: "03-22T00:00")
    acme = book_at(sam, prospect("Acme", "DE"), "cy", "03-02T10:00").text_at("company")
    japan = add_company(boss, "Acme Japan", "JP")
    _ = scenes.open_deal(boss, japan, "cy")
    refusals: List<(Text, Text, Int, Text)> = [
      (japan, link_to(acme), 409, "deputy_cannot_own"),
      (japan, link_to(japan), 409, "parent_loop"),
      (japan, `{"aliases":["ACME"]}`, 409, "name_taken"),
      (japan, link_to("nobody"), 400, "parent"),
      (japan, `{"domains":["acme"]}`, 400, "domains[0]"),
      (japan, `{"domains":null}`, 400, "domains"),
      (japan, `{"owner":"bo"}`, 400, "unknown_name"),
      (japan, `{`, 400, "error"),
      ("nobody", `{}`, 404, "not_found"),
    ]

    for (id, body, status, word) in refusals {
      (shown, refused) =
        (boss.post("/companies/{id}/preview", body), boss.patch("/companies/{id}", body))
      expect shown.status() == status and shown.body.contains(word)
      expect refused.status() == status and refused.body == shown.body
    }
  })
}

test "a booking that races a confirmed link is refused, or makes the preview outdated"
    with scenarios {
  with_server(() => {
    (boss, sam) = open_larger_office()
    (acme, france) = (add_company(boss, "Acme", "DE"), add_company(boss, "Acme France", "FR"))
    fingerprint = boss.post("/companies/{france}/preview", link_to(acme)).text_at("fingerprint")
    statuses = simulate(only: [], () => tasks.map_index(2, i => {
      reply = if i == 0 {
        book_at(sam, prospect("Acme France", "FR"), "bo", "03-02T10:00")
      } else {
        boss.patch("/companies/{france}?fingerprint={fingerprint}", link_to(acme))
      }

      reply.status()
    }))

    expect statuses == [201, 409] or statuses == [409, 200]
  })
}

fn post_company(manager: TestClient, name: Str, aliases: [Text] = []) -> Int {
  company = json.object().put("name", name).put("aliases", copy aliases).put("location", "DE")
  manager.post("/companies", company.put("employees", 9).finish()).status()
}

test "a company, an alias or a contact can't be invisible" with scenarios {
  with_server(() => {
    (boss, sam) = open_larger_office()
    for name in ["\u{200b}", "\u{2060} \u{feff}"] { expect post_company(boss, name) == 400 }
    expect post_company(boss, "Acme", ["\u{ad}"]) == 400
    for (company, contact) in [("\u{200b}", "Kim"), ("Acme", "\u{200b}")] {
      body = booking_body(prospect(company, "DE"), "ann", "03-02T10:00", contact).finish()
      expect sam.post("/meetings", body).status() == 400
    }

    for list in ["/companies", "/meetings"] { expect sam.get(list).int_at("items.size") == 0 }
    for name in ["+++", "Acme\u{200b}"] { expect post_company(boss, name) == 201 }
  })
}
