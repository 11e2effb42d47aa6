import random
import server/scenarios { TestClient }
import ../scenes { add_company, log_in, open_office, set_domains, set_parent, with_server }

test "a family has every branch at any depth, and can't loop" with scenarios {
  with_server(() => {
    boss = log_in("boss")
    acme = add_company(boss, "Acme", "DE")
    france = add_company(boss, "Acme France", "FR", parent: acme)
    lyon = add_company(boss, "Soieries de Lyon", "FR", parent: france)
    texas = add_company(boss, "Acme Texas", "US-TX", parent: acme)
    expect boss.get("/companies/{lyon}").text_at("family.head") == acme
    expect boss.get("/companies/{lyon}").json_at("family.members")
      == json.encode([acme, france, texas, lyon])
    expect boss.get("/companies?like=ACME+Spain").int_at("items.size") == 3

    expect set_parent(boss, acme, lyon).text_at("error") == "parent_loop"
    expect set_parent(boss, acme, acme).text_at("error") == "parent_loop"
    expect set_parent(boss, acme, "nobody").status() == 400

    expect boss.patch("/companies/{france}", `{"parent":null}`).status() == 200
    expect boss.get("/companies/{lyon}").text_at("family.head") == france
  })
}

test "a name or an alias belongs to one company, however it's spelled" with scenarios {
  with_server(() => {
    boss = log_in("boss")
    (acme, zeta) = (add_company(boss, "Acme", "DE"), add_company(boss, "Zeta", "DE"))
    expect boss.patch("/companies/{acme}", `{"aliases":["Acme, Inc.","ACME"]}`).status() == 200
    expect boss.patch("/companies/{zeta}", `{"name":"acme inc"}`).text_at("error") == "name_taken"
    expect boss.patch("/companies/{zeta}", `{"aliases":["Ac-Me"]}`).text_at("error") == "name_taken"
    expect boss.post("/companies", `{"name":"ZE TA","location":"FR","employees":1}`)
        .text_at("error")
      == "name_taken"
    expect boss.patch("/companies/{zeta}", `{"employees":-1}`).status() == 400
  })
}

test "managers give a company up to 50 domains, which others may share" with scenarios {
  with_server(() => {
    (boss, sam) = open_office()
    added = boss.post(
      "/companies",
      `{"name":"Acme","location":"DE","employees":9,"domains":["WWW.Acme.com"]}`,
    )
    expect added.json_at("domains") == `["acme.com"]`
    zeta = add_company(boss, "Zeta", "DE")
    expect sam.get("/companies/{zeta}").json_at("domains") == "[]"

    most: List<Text> = List.filled_by(49, index => "zeta{index}.de") + ["acme.com"]
    expect set_domains(sam, zeta, most).status() == 403
    expect set_domains(boss, zeta, most).status() == 200
    expect set_domains(boss, zeta, most + ["zeta.com"]).status() == 400
    expect set_domains(boss, zeta, ["zeta.com", "zeta"]).text_at("field") == "domains[1]"

    expect boss.patch("/companies/{zeta}", `{"employees":1}`).status() == 200
    scenarios.kill()
    scenarios.start([])
    expect sam.get("/companies/{zeta}").json_at("domains") == json.encode(most)
  })
}

test "a search finds a name without its accents or its hyphen" with scenarios {
  with_server(() => {
    boss = log_in("boss")
    for name in ["Nestlé", "Wal-Mart", "Müller"] { _ = add_company(boss, name, "DE") }
    for (like, name) in [("Nestle", "Nestlé"), ("Walmart", "Wal-Mart"), ("Muller", "Müller")] {
      found = boss.get("/companies?like={like}")
      expect found.int_at("items.size") == 1 and found.text_at("items.0.name") == name
    }

    expect boss.get("/companies?like=Mueller").int_at("items.size") == 0
  })
}

// A name as it's typed, with the bare letters of its first word and of all of it.
data Sample { typed: Text, first_word: Text, whole: Text }

fn sample(edit rng: random.Rng) -> Sample {
  var typed = "", bare = ""
  for _ in 0..=rng.below(3) {
    (letters, spellings) =
      [("ne", ["ne", "Né", "n\u{303}e"]), ("mu", ["MU", "mü", "mứ"])][rng.below(2)]
    gap = ["", " ", "-"][rng.below(3)]
    typed.add(spellings[rng.below(3)] + gap)
    bare.add(letters + gap.replace("-", " "))
  }

  Sample { typed, first_word: bare.cut(' ').0, whole: bare.replace(" ", "") }
}

data Found { id: Text }
data FoundPage is json.Json { items: List<Found>, next: Text? }

// Follows the cursors to the end, and returns the ids on each page.
fn pages_like(user: TestClient, name: Str, limit: Int) -> List<List<Text>> {
  var pages = List<List<Text>>(), cursor = "nonsense"
  loop {
    reply = user.get("/companies?like={name.percent_encode()}&limit={limit}&cursor={cursor}")
    page = json.try_decode<FoundPage>(reply.body) else panic("that's a page")
    pages.push(page.items.map(it => it.id))
    cursor = page.next else return pages
  }
}

test "a search lists each company with the same first word or whole name once, accents aside" (
  seed: Int,
) with scenarios {
  set_time_limit(5m)
  with_server(() => {
    boss = log_in("boss")
    var rng = random.new(seed), known = List<(Text, List<Sample>)>()
    for _ in 0..20 {
      samples = List.filled_by(1 + rng.below(2), _ => sample(edit rng))
      aliases = samples[1..].map(it => it.typed)
      company = json.object().put("name", samples[0].typed).put("aliases", aliases)
      reply = boss.post("/companies", company.put("location", "DE").put("employees", 9).finish())
      if reply.status() == 201 {
        known.push((reply.text_at("id"), samples))
      } else {
        expect reply.text_at("error") == "name_taken"
      }
    }

    for _ in 0..10 {
      (asked, limit) = (sample(edit rng), 1 + rng.below(6))
      alike = known.filter(((_, samples)) => {
        samples.any(it => it.first_word == asked.first_word or it.whole == asked.whole)
      })

      pages = pages_like(boss, asked.typed, limit)
      expect pages.flat_map(it => it) == alike.map(it => it.0)
      expect pages.size == max(alike.size.ceil_div(limit), 1) and pages.all(it => it.size <= limit)
    }
  })
}
