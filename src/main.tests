// Tests of the whole server: who may use each route, races, failures and generated requests.
import json
import tasks
import server/access_test { Customer }
import server/request_search
import server/scenarios { Reply, TestClient }
import ./samples { at }
import ./scenes {
  add_absence, add_company, add_user, ask, book_at, booking_body, let_cy_cover, log_in, open_deal,
  open_office, plan_json, prospect, put_rep, reschedule_to, set_parent, time_at, with_server,
}

// Everyone works for one sales team and shares its data, so a "customer" here is just a few users,
// who send each route a request that works.
fn set_up_users(name: Str) -> Customer {
  boss = log_in("boss")
  _ = add_user(boss, name, "manager")
  _ = add_user(boss, "{name}-assistant", "assistant")
  leaver_id = add_user(boss, "{name}-leaver", "manager").text_at("id")
  (manager, assistant) = (log_in(name), log_in("{name}-assistant"))

  _ = put_rep(manager, "cy")
  _ = put_rep(manager, name, deputy: "cy", max_wait_days: 3)
  _ = manager.put("/territories", plan_json(name, "cy"))
  _ = add_absence(assistant, name, "03-03T00:00", "03-20T00:00")
  head = add_company(manager, "{name} Holding", "DE")
  branch = add_company(manager, "{name} France", "FR")
  _ = manager.post("/companies/{branch}/preview", json.object().put("parent", head).finish())
  _ = set_parent(manager, branch, head)
  _ = scenes.set_domains(manager, branch, ["{name}.com", "{name}.fr"])
  _ = manager.post("/deals/{open_deal(manager, head).text_at("id")}/close", "")
  deal = open_deal(manager, branch, name).text_at("id")
  for rep in ["cy", name] { _ = scenes.pass_deal(manager, deal, rep) }

  lyon = prospect("{name} Lyon", "FR", branch, "{name}.com")
  _ = ask(assistant, lyon)

  // The plan above may have handed over another customer's meetings, so each has its own hours.
  hours = if name == access_test.names[0] { ["09", "10", "11"] } else { ["13", "14", "15"] }
  kept = book_at(assistant, lyon, name, "03-02T{hours[0]}:00").text_at("id")
  dropped = book_at(assistant, lyon, name, "03-02T{hours[1]}:00", [head, branch]).text_at("id")
  _ = assistant.post("/meetings/{dropped}/cancel", "")
  _ = reschedule_to(assistant, kept, name, "03-02T{hours[2]}:00")
  for trade in ["Plumbing", "Roofing"] {
    other = add_company(manager, "{name} {trade}", "US")
    _ = manager.put("/companies/{head}/unrelated/{other}", "")
    if trade == "Roofing" { _ = manager.delete("/companies/{head}/unrelated/{other}") }
  }

  _ = manager.post("/territories/preview", plan_json("cy", name))

  for_managers = "POST PUT PATCH DELETE /* except /login /logout /password /offers /meetings/* /reps/:rep/absences/*"
  Customer {
    people: [manager, assistant],
    refused: [(assistant, for_managers), (assistant, "GET /users")],
    leavers: [(log_in("{name}-leaver"), boss.new_request("DELETE", "/users/{leaver_id}", ""))],
  }
}

test "strangers see nothing, and assistants can't use the managers' routes" with scenarios {
  set_time_limit(5m)
  access_test.run(with_server, set_up_users, [:shared("/*")])
}

test "no sequence of requests breaks a rule" (seed: request_search.Seed) with scenarios {
  set_time_limit(5m)
  request_search.run(with_server, seed, set_up_users)
}

test "of several bookings of one time at once, only one succeeds" with scenarios {
  with_server(() => {
    (_, sam) = open_office()
    statuses = simulate(
      only: [],
      () => tasks.map_index(
        3,
        i => book_at(sam, prospect("Firm {i}", "DE"), "ann", "03-02T10:00").status(),
      ),
    )
    expect statuses.sorted() == [201, 409, 409]
  })
}

test "two salespeople can't both win a new customer by entering different branches" with scenarios {
  with_server(() => {
    (boss, sam) = open_office()
    statuses = simulate(only: [], () => tasks.map_index(2, i => {
      reply = if i == 0 {
        book_at(sam, prospect("Acme", "DE"), "ann", "03-02T10:00")
      } else {
        book_at(boss, prospect("ACME", "FR"), "bo", "03-03T10:00")
      }

      reply.status()
    }))

    expect statuses.sorted() == [201, 409]
  })
}

test "a booking that races a territory change is refused or handed over" with scenarios {
  with_server(() => {
    (boss, sam) = open_office()
    replies = simulate(only: [], () => tasks.map_index(2, i => {
      if i == 0 {
        book_at(sam, prospect("Acme", "DE"), "ann", "03-02T10:00")
      } else {
        boss.put("/territories", plan_json("bo", "bo"))
      }
    }))

    expect replies[1].status() == 200
    if replies[0].status() == 201 {
      expect sam.get("/meetings").text_at("items.0.host") == "bo"
    } else {
      expect replies[0].text_at("error") == "wrong_host"
    }
  })
}

test "of a deputy's cover and a deal for them at once, only one succeeds" with scenarios {
  with_server(() => {
    (boss, sam) = open_office()
    let_cy_cover(boss)
    acme = add_company(boss, "Acme", "DE")
    replies = simulate(only: [], () => tasks.map_index(2, i => {
      if i == 0 {
        book_at(sam, prospect("Acme", "DE"), "cy", "03-02T10:00")
      } else {
        open_deal(boss, acme, "cy")
      }
    }))

    // If the deal came first, Cy was booked as the owner and covers nothing.
    outcome = "{replies[0].text_at("host_role")} {replies[1].status()} {scenes.owner_of(sam, acme)}"
    expect outcome == "deputy 409 ann" or outcome == "owner 201 cy"
  })
}

test "of a deputy's cover and a pass to them at once, only one succeeds" with scenarios {
  with_server(() => {
    (boss, sam) = open_office()
    let_cy_cover(boss)
    acme = add_company(boss, "Acme", "DE")
    deal = open_deal(boss, acme).text_at("id")
    replies = simulate(only: [], () => tasks.map_index(2, i => {
      if i == 0 {
        book_at(sam, prospect("Acme", "DE"), "cy", "03-02T10:00")
      } else {
        scenes.pass_deal(boss, deal, "cy")
      }
    }))

    outcome = "{replies[0].text_at("host_role")} {replies[1].status()} {scenes.owner_of(sam, acme)}"
    expect outcome == "deputy 409 ann" or outcome == "owner 200 cy"
  })
}

fn book_once(user: TestClient) -> Reply {
  book_at(user.with_header("idempotency-key", "k"), prospect("Zeta", "FR"), "bo", "03-03T10:00")
}

test "whatever fails, a territory change is all or nothing, and a retry books only once"
    with scenarios {
  set_time_limit(5m)
  with_server(() => {
    (boss, sam) = open_office()
    id = book_at(sam, prospect("Acme", "DE"), "ann", "03-02T10:00").text_at("id")
    (changed, booked) =
      simulate(() => (boss.put("/territories", plan_json("bo", "bo")), book_once(sam)))

    (owner, meeting) =
      (sam.get("/territories").text_at("territories.0.rep"), sam.get("/meetings/{id}"))
    if changed.end is :status(200) { expect owner == "bo" }
    expect meeting.text_at("ownership.owner") == owner
    expect time_at(meeting, "slot.start") == at("03-02T10:00")

    retried = book_once(sam)
    if booked.end is :status(201) { expect retried.text_at("id") == booked.text_at("id") }
    expect retried.status() == 201 and sam.get("/meetings").int_at("items.size") == 2
  })
}

// Sends a write twice with one key, and notes what the repeat got. Returns the first reply.
fn send_twice(
  edit outcomes: Map<Text, Text>,
  user: TestClient,
  route: Str,
  ids: [Text],
  body: Str = "",
) -> Reply {
  (method, pattern) = route.cut(' ')
  var path = "", used = 0
  for part in (pattern else panic("a route has a path")).split('/').list()[1..] {
    path.add("/{if part.starts_with(":") { ids[used][..] } else { part }}")
    if part.starts_with(":") { used += 1 }
  }

  call = user.with_header("idempotency-key", "k{outcomes.size}").new_request(method, path, body)
  first = call.send()
  expect first.status() < 300
  repeat = call.send()
  is_same = repeat.status() == first.status() and repeat.body == first.body
  outcomes[route] = if is_same { "first reply" } else { "{repeat.status()}" }
  first
}

test "every write's repeat gets its first reply, except as README.md says" with scenarios {
  with_server(() => {
    (boss, sam) = open_office()
    var got = Map<Text, Text>()
    idle = `{"name":"Di","time_zone":"UTC","hours":[]}`
    _ = send_twice(edit got, boss, "PUT /reps/:id", ["di"], idle)
    away = `{"start":"2027-04-01T00:00:00Z","end":"2027-04-02T00:00:00Z"}`
    absence = send_twice(edit got, sam, "POST /reps/:rep/absences", ["di"], away).text_at("id")
    _ = send_twice(edit got, sam, "DELETE /reps/:rep/absences/:id", ["di", absence])

    company = `{"name":"Acme","location":"DE","employees":9}`
    acme = send_twice(edit got, boss, "POST /companies", [], company).text_at("id")
    _ = send_twice(edit got, boss, "PATCH /companies/:id", [acme], `{"employees":10}`)
    pair: List<Text> = [acme, add_company(boss, "Zeta", "FR")]
    for method in ["PUT", "DELETE"] {
      _ = send_twice(edit got, boss, "{method} /companies/:id/unrelated/:other", pair)
    }

    booking = booking_body(prospect("Acme", "DE"), "ann", "03-02T10:00").finish()
    meeting = send_twice(edit got, sam, "POST /meetings", [], booking).text_at("id")
    later = `{"host":"ann","start":"2027-03-02T11:00:00Z"}`
    _ = send_twice(edit got, sam, "POST /meetings/:id/reschedule", [meeting], later)
    _ = send_twice(edit got, boss, "PUT /territories", [], plan_json("bo", "bo"))
    _ = send_twice(edit got, sam, "POST /meetings/:id/cancel", [meeting])

    pilot = json.object().put("company", acme).put("title", "Pilot").finish()
    deal = send_twice(edit got, boss, "POST /deals", [], pilot).text_at("id")
    _ = send_twice(edit got, boss, "POST /deals/:id/pass", [deal], `{"rep":"cy"}`)
    _ = send_twice(edit got, boss, "POST /deals/:id/close", [deal])

    mia = `{"name":"mia","password":"mia password","role":"manager"}`
    user = send_twice(edit got, boss, "POST /users", [], mia).text_at("id")
    _ = send_twice(edit got, boss, "DELETE /users/:id", [user])
    login = `{"name":"sam","password":"sam password"}`
    _ = send_twice(edit got, scenarios.anonymous(), "POST /login", [], login)
    change = `{"old_password":"sam password","new_password":"a better secret"}`
    _ = send_twice(edit got, sam, "POST /password", [], change)
    _ = send_twice(edit got, boss, "POST /logout", [])

    expect got.entry_list().filter(it => it.value != "first reply").map(it => "{it.key} {it.value}")
      == ["POST /users 409", "POST /login 200", "POST /password 401", "POST /logout 401"]

    // A new route has to be tried above, unless it saves nothing.
    writes = scenarios.served_routes().filter(((method, path)) => {
      method != "GET" and path != "/offers" and not path.ends_with("/preview")
    })

    expect got.keys().sorted() == writes.map(((method, path)) => "{method} {path}").sorted()
  })
}

test "every route refuses an invisible name as it does a blank one" with scenarios {
  with_server(() => {
    (boss, _) = open_office()
    acme = add_company(boss, "Acme", "DE")
    place = `"location":"DE","employees":9`
    slot = `"host":"ann","start":"2027-03-02T10:00:00Z"`
    for (method, path, body) in [
      ("PUT", "/reps/ann", `{"name":"NAME","time_zone":"UTC","hours":[]}`),
      ("POST", "/companies", `{"name":"NAME",PLACE}`),
      ("POST", "/companies", `{"name":"Zeta","aliases":["Z","NAME"],PLACE}`),
      ("PATCH", "/companies/ACME", `{"name":"NAME","parent":"ACME"}`),
      ("PATCH", "/companies/ACME", `{"aliases":["NAME"]}`),
      ("POST", "/companies/ACME/preview", `{"name":"NAME"}`),
      ("POST", "/companies/ACME/preview", `{"aliases":["NAME"]}`),
      ("GET", "/companies?like=NAME", ""),
      ("PUT", "/territories", `{"territories":[{"name":"NAME","rep":"bo"}],"fallback":"bo"}`),
      (
        "POST",
        "/territories/preview",
        `{"territories":[{"name":"NAME","rep":"bo"}],"fallback":"bo"}`,
      ),
      ("POST", "/deals", `{"company":"ACME","title":"NAME"}`),
      ("POST", "/offers", `{"prospect":{"company":"NAME",PLACE}}`),
      ("POST", "/meetings", `{"prospect":{"company":"NAME",PLACE},"contact":"Kim",SLOT}`),
      ("POST", "/meetings", `{"prospect":{"company":"Zeta",PLACE},"contact":"NAME",SLOT}`),
      ("POST", "/users", `{"name":"NAME","password":"a long secret","role":"manager"}`),
    ] {
      filled = body.replace("PLACE", place).replace("SLOT", slot).replace("ACME", acme)
      refusals = [" ", "\u{200b}", "\u{3164}", "\u{fe0f}\u{a0}\u{e0041}"].map(name => {
        target = path.replace("ACME", acme).replace("NAME", name.percent_encode())
        reply = boss.call(method, target, filled.replace("NAME", name))
        expect (path, body, reply.status()) == (path, body, 400)
        if path == "/users" {
          reply.body
        } else {
          "{reply.text_at("error")} {reply.text_at("field")}"
        }
      })

      expect refusals == List.filled(4, refusals[0])
    }
  })
}
