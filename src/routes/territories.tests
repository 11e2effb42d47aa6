import json
import random
import server/scenarios { TestClient }
import ../scenes { add_company, book_at, open_office, owner_of, plan_json, prospect, with_server }

test "a branch belongs to its head's territory" with scenarios {
  with_server(() => {
    (boss, sam) = open_office()
    acme = add_company(boss, "Acme", "DE")
    lyon = add_company(boss, "Acme Lyon", "FR", parent: acme)
    expect owner_of(sam, lyon) == "ann"
    expect sam.get("/companies/{lyon}").text_at("ownership.rule.kind") == "parent_territory"
    expect owner_of(sam, add_company(boss, "Zeta", "FR")) == "bo"
  })
}

test "a plan needs real representatives and distinct names" with scenarios {
  with_server(() => {
    (boss, sam) = open_office()
    expect boss.put("/territories", plan_json("ann", "nobody")).text_at("field")
      == "territories[1].rep"
    expect boss.put("/territories", `{"territories":[],"fallback":"nobody"}`).status() == 400
    expect boss.put("/territories", plan_json("bo", "bo").replace("France", "Germany")).status()
      == 400
    expect sam.get("/territories").body == plan_json("ann", "bo")
  })
}

test "a preview changes nothing, and shows what applying it does" with scenarios {
  with_server(() => {
    (boss, sam) = open_office()
    moving = book_at(sam, prospect("Acme", "DE"), "ann", "03-02T09:00").text_at("id")
    blocked = book_at(sam, prospect("Acme", "DE"), "ann", "03-02T10:00").text_at("id")
    staying = book_at(sam, prospect("Zeta", "FR"), "bo", "03-02T10:00").text_at("id")
    before = sam.get("/meetings").body

    shown = boss.post("/territories/preview", plan_json("bo", "bo"))
    for (list, id) in [("move", moving), ("needs_rescheduling", blocked), ("stay", staying)] {
      expect shown.int_at("{list}.size") == 1 and shown.text_at("{list}.0.meeting") == id
    }

    expect sam.get("/meetings").body == before
    expect sam.get("/territories").body == plan_json("ann", "bo")

    path = "/territories?fingerprint={shown.text_at("fingerprint")}"
    expect boss.put(path, plan_json("bo", "bo")).body == shown.body
    expect sam.get("/meetings/{moving}").text_at("host") == "bo"
  })
}

test "a change is refused if it would do something other than what was previewed" with scenarios {
  with_server(() => {
    (boss, sam) = open_office()
    plan = plan_json("bo", "bo")
    path =
      "/territories?fingerprint={boss.post("/territories/preview", plan).text_at("fingerprint")}"
    expect boss.put(path, plan_json("cy", "bo")).text_at("error") == "preview_outdated"
    expect boss.put("/territories?fingerprint=", plan).text_at("error") == "preview_outdated"

    id = book_at(sam, prospect("Acme", "DE"), "ann", "03-02T09:00").text_at("id")
    expect boss.put(path, plan).text_at("error") == "preview_outdated"
    expect sam.post("/meetings/{id}/cancel", "").text_at("host") == "ann"

    // A new meeting that the change doesn't affect is no obstacle.
    _ = book_at(sam, prospect("Zeta", "JP"), "cy", "03-02T09:00")
    expect boss.put(path, plan).status() == 200
    expect boss.put(path, plan).text_at("error") == "preview_outdated"
  })
}

test "a mistyped check is refused by name, and doesn't apply the plan" with scenarios {
  with_server(() => {
    (boss, sam) = open_office()
    id = book_at(sam, prospect("Acme", "DE"), "ann", "03-02T09:00").text_at("id")
    (plan, before) = (plan_json("bo", "bo"), sam.get("/meetings/{id}").body)
    checked = "fingerprint={boss.post("/territories/preview", plan).text_at("fingerprint")}"
    for (query, name) in [
      ("fingerprnt=x", "fingerprnt"),
      ("dry_run=true", "dry_run"),
      ("{checked}&force=1", "force"),
    ] {
      refused = boss.put("/territories?{query}", plan)
      expect refused.status() == 400 and refused.text_at("error") == "unknown_name"
      expect refused.text_at("message").contains(name)
      expect sam.get("/territories").body == plan_json("ann", "bo")
      expect sam.get("/meetings/{id}").body == before
    }

    expect boss.put("/territories?{checked}", plan).status() == 200
    expect sam.get("/meetings/{id}").text_at("host") == "bo"
  })
}

test "a plan is applied only with no query, or with nothing but its own fingerprint"
    with scenarios {
  set_time_limit(5m)
  with_server(() => {
    (boss, _) = open_office()
    plan = plan_json("bo", "bo")

    // Each part of a query, with the name that it has to be refused for.
    parts: List<(Text, Text?)> = [
      ("", none),
      ("fingerprint=RIGHT", none),
      ("%66ingerprint=wrong", none),
      ("fingerprint", none),
      ("Fingerprint=RIGHT", "Fingerprint"),
      ("fingerprints=RIGHT", "fingerprints"),
      ("fingerprint%5B%5D=RIGHT", "fingerprint[]"),
      ("fingerprint%3DRIGHT", "fingerprint="),
      ("+fingerprint=RIGHT", " fingerprint"),
      ("?fingerprint=RIGHT", "?fingerprint"),
      ("a=1;fingerprint=RIGHT", "a"),
      ("preview", "preview"),
      ("limit=", "limit"),
      ("pr%C3%BCfen=1", "prüfen"),
      ("%FF=1", "\u{fffd}"),
      ("=RIGHT", ""),
    ]

    for first in parts {
      for second in parts {
        sent = [first, second].filter(it => it.0 != "")
        right = boss.post("/territories/preview", plan).text_at("fingerprint")
        reply = boss.put("/territories?{first.0}&{second.0}".replace("RIGHT", right), plan)
        is_allowed = sent.is_empty() or sent.map(it => it.0) == ["fingerprint=RIGHT"]
        expect (reply.status() == 200) == is_allowed

        // A fingerprint stands for the plan's version too, so it shows whether one was saved.
        expect (boss.post("/territories/preview", plan).text_at("fingerprint") != right)
          == is_allowed
        if sent.filter_map(it => it.1).first() is some(name) {
          expect reply.status() == 400 and reply.text_at("error") == "unknown_name"
          expect reply.text_at("message").contains(name)
        }
      }
    }
  })
}

fn plan_of(territories: [Text]) -> Text {
  `{"territories":[ALL],"fallback":"di"}`.replace("ALL", territories.join(","))
}

fn expect_saved_as_returned(manager: TestClient) {
  returned = manager.get("/territories").body
  expect manager.post("/territories/preview", returned).status() == 200
  expect manager.put("/territories", returned).status() == 200
  expect manager.get("/territories").body == returned
}

test "a plan of 900 territories can be previewed and saved as it's returned" with scenarios {
  with_server(() => {
    (boss, _) = scenes.open_larger_office()
    plan = plan_of(List.filled_by(900, index => {
      `{"name":"Territory N","rep":"ann","locations":["US-N"]}`.replace("N", "{index}")
    }))

    expect boss.put("/territories", plan).status() == 200
    expect_saved_as_returned(boss)
  })
}

// Returns a territory in as few bytes as it can be written. It has each optional field that often.
fn draw_territory(edit rng: random.Rng, index: Int, percent: Int) -> Text {
  odd = if rng.below(100) < percent {
    ["é", "\u{1}", "\"", "\u{2028}", "😀"][rng.below(5)]
  } else {
    ""
  }

  var territory = json.object().put("name", "{index.to_radix(36, 1)}{odd}").put("rep", "a")
  if rng.below(100) < percent { territory = territory.put("locations", ["DE", "US-CA"]) }
  if rng.below(100) < percent {
    territory = territory.put("min_employees", 1 + rng.below(99))
  }

  if rng.below(100) < percent {
    territory = territory.put("max_employees", 100 << rng.below(50))
  }

  territory.finish()
}

// Returns a plan that takes just this many bytes.
fn draw_plan(seed: Int, percent: Int, size: Int) -> Text {
  var rng = random.new(seed), territories = List<Text>(), used = 0
  while used < size - 230 {
    territories.push(draw_territory(edit rng, territories.size, percent))
    used += territories[territories.size - 1].size + 1
  }

  plan = plan_of(territories + [`{"name":"_","rep":"a"}`])
  plan.replace(`"_"`, "\"_{"_".repeat(size - plan.size)}\"")
}

test "any plan of 64 KiB can be saved again as it's returned, and no larger one is taken" (
  seed: Int,
) with scenarios {
  set_time_limit(5m)
  with_server(() => {
    (boss, _) = scenes.open_larger_office()
    _ = scenes.put_rep(boss, "a")
    for percent in [0, 30, 100] {
      expect boss.put("/territories", draw_plan(seed, percent, 65_536)).status() == 200
      expect_saved_as_returned(boss)
      larger = draw_plan(seed, percent, 65_537)
      for reply in [boss.post("/territories/preview", larger), boss.put("/territories", larger)] {
        expect reply.status() == 413 and reply.text_at("error") == "too_large"
      }
    }
  })
}
