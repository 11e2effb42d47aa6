import json
import server/scenarios { Reply, TestClient }
import ./scenes {
  add_company, book_at, close_deal, let_cy_cover, open_deal, open_larger_office, open_office,
  owner_of, pass_deal, plan_json, prospect, set_parent, snapshot, with_server,
}

// Cy covers Ann's meeting with Acme, which is either still to come or over. Returns Acme's id.
fn cover_acme(boss: TestClient) -> Text {
  let_cy_cover(boss)
  acme = book_at(boss, prospect("Acme", "DE"), "cy", "03-01T10:00").text_at("company")
  scenarios.wait(each(1s, 2h))
  acme
}

test "a merger can't bring a deputy the account by a deal opened after covering" with scenarios {
  with_server(() => {
    (boss, _) = open_office()
    acme = cover_acme(boss)
    (japan, holding) = (add_company(boss, "Acme Japan", "JP"), add_company(boss, "Holding", "FR"))
    deal = open_deal(boss, japan, "cy").text_at("id")
    expect open_deal(boss, holding, "cy").status() == 201
    expect set_parent(boss, japan, acme).text_at("error") == "deputy_cannot_own"
    expect set_parent(boss, acme, holding).text_at("error") == "deputy_cannot_own"
    expect owner_of(boss, acme) == "ann"

    expect close_deal(boss, deal).status() == 200
    expect set_parent(boss, japan, acme).status() == 200 and owner_of(boss, japan) == "ann"
  })
}

test "a deputy's later deal can't take over when an older one closes or leaves" with scenarios {
  with_server(() => {
    (boss, _) = open_office()
    acme = cover_acme(boss)
    lyon = add_company(boss, "Acme Lyon", "FR", parent: acme)
    japan = add_company(boss, "Acme Japan", "JP")
    older = open_deal(boss, lyon, "ann").text_at("id")
    later = open_deal(boss, japan, "cy").text_at("id")
    expect set_parent(boss, japan, acme).status() == 200

    expect close_deal(boss, older).text_at("error") == "deputy_cannot_own"
    expect boss.patch("/companies/{lyon}", `{"parent":null}`).text_at("error")
      == "deputy_cannot_own"
    for deal in [later, older] { expect close_deal(boss, deal).status() == 200 }
    expect owner_of(boss, acme) == "ann"
  })
}

test "a deal that's older than the cover still holds a merged family" with scenarios {
  with_server(() => {
    (boss, _) = open_office()
    japan = add_company(boss, "Nippon", "JP")
    _ = open_deal(boss, japan, "cy")
    acme = cover_acme(boss)
    expect set_parent(boss, japan, acme).status() == 200 and owner_of(boss, acme) == "cy"
  })
}

test "a manager can still give a deputy the account by territory, and then a deal" with scenarios {
  with_server(() => {
    (boss, _) = open_office()
    acme = cover_acme(boss)
    nippon = add_company(boss, "Nippon", "JP")
    _ = open_deal(boss, nippon, "cy")
    is_merged = each(true, false)
    reply = if is_merged {
      set_parent(boss, acme, nippon)
    } else {
      boss.put("/territories", plan_json("cy", "bo"))
    }

    expect reply.status() == 200 and owner_of(boss, acme) == "cy"
    expect open_deal(boss, acme, "cy").status() == 201

    // By now they have the account, so a further deal acquires nothing.
    expect boss.put("/territories", `{"territories":[],"fallback":"ann"}`).status() == 200
    expect open_deal(boss, acme, "cy").status() == 201
  })
}

test "a deal can't be passed to a deputy who would win the account, however old it is"
    with scenarios {
  with_server(() => {
    (boss, _) = open_office()
    lyon = add_company(boss, "Lyon", "FR", parent: add_company(boss, "Acme", "DE"))
    is_older = each(true, false)
    if not is_older { _ = cover_acme(boss) }
    deal = open_deal(boss, lyon, "ann", "Pilot").text_at("id")
    if is_older { _ = cover_acme(boss) }
    scenarios.kill()
    scenarios.start([])

    before = snapshot(boss)
    refused = pass_deal(boss, deal, "cy")
    expect refused.status() == 409 and refused.text_at("error") == "deputy_cannot_own"
    expect refused.text_at("message")
      == "cy covered \"Acme\" as a deputy, and would win it by "
        + "the deal \"Pilot\" ({deal}), so pass that deal to someone else"
    expect snapshot(boss) == before
    expect pass_deal(boss, deal, "bo").status() == 200 and owner_of(boss, lyon) == "bo"
  })
}

test "an old deal can only win a deputy the account later if they had it before covering"
    with scenarios {
  (is_passed_first, is_merged) = (each(true, false), each(true, false))
  with_server(() => {
    (boss, _) = open_office()
    acme = add_company(boss, "Acme", "DE")
    other = add_company(boss, "Other", "DE", parent: if is_merged { none } else { acme })
    older = if is_merged { "" } else { open_deal(boss, acme).text_at("id") }
    deal = open_deal(boss, other).text_at("id")
    if is_passed_first { expect pass_deal(boss, deal, "cy").status() == 200 }
    _ = cover_acme(boss)

    // If Cy already has the deal, this doesn't make it count as any later.
    expect pass_deal(boss, deal, "cy").status() == 200 and owner_of(boss, acme) == "ann"
    scenarios.kill()
    scenarios.start([])

    reply = if is_merged { set_parent(boss, other, acme) } else { close_deal(boss, older) }
    if is_passed_first {
      expect reply.status() == 200 and owner_of(boss, acme) == "cy"
    } else {
      expect reply.text_at("error") == "deputy_cannot_own" and owner_of(boss, acme) == "ann"
      expect reply.text_at("message").ends_with("({deal}), so close that deal first")
    }
  })
}

test "a deputy can be passed the deal if they'd own the account without it" with scenarios {
  with_server(() => {
    (boss, _) = open_office()
    acme = add_company(boss, "Acme", "DE")
    deal = open_deal(boss, acme).text_at("id")
    has_next_deal = each(true, false)
    if has_next_deal {
      _ = pass_deal(boss, open_deal(boss, acme).text_at("id"), "cy")
    }

    _ = cover_acme(boss)
    if not has_next_deal { _ = boss.put("/territories", plan_json("cy", "bo")) }
    expect owner_of(boss, acme) == "ann"
    expect pass_deal(boss, deal, "cy").status() == 200 and owner_of(boss, acme) == "cy"
  })
}

test "a refusal names the deputy, the company and the deal to close" with scenarios {
  with_server(() => {
    (boss, _) = open_larger_office()
    acme = cover_acme(boss)
    opened = open_deal(boss, acme, "cy")
    expect opened.status() == 409 and opened.text_at("error") == "deputy_cannot_own"
    for part in ["cy", "Acme"] { expect opened.text_at("message").contains(part) }

    kaito = add_company(boss, "Kaito", "JP")
    deal = open_deal(boss, kaito, "cy", "Pilot").text_at("id")
    linked = set_parent(boss, kaito, acme)
    expect linked.status() == 409 and linked.text_at("error") == "deputy_cannot_own"
    for part in ["cy", "Acme", "Pilot", deal[..]] {
      expect linked.text_at("message").contains(part)
    }

    expect close_deal(boss, deal).status() == 200 and set_parent(boss, kaito, acme).status() == 200
    expect owner_of(boss, acme) == "ann" and owner_of(boss, kaito) == "ann"
  })
}

test "a refusal says in full why it's refused, and what to do" with scenarios {
  with_server(() => {
    (boss, _) = open_larger_office()
    let_cy_cover(boss, until: "03-22T00:00")
    acme = book_at(boss, prospect("Acme", "DE"), "cy", "03-02T10:00").text_at("company")
    covered = `cy covered "Acme" as a deputy, and`
    expect conflict(open_deal(boss, acme, "cy"))
      == "{covered} can't be given a deal that would win it"

    pilot = open_deal(boss, acme, "ann", "Pilot").text_at("id")
    rollout = open_deal(boss, acme, "ann", "Rollout").text_at("id")
    expect conflict(pass_deal(boss, pilot, "cy"))
      == "{covered} would win it by the deal \"Pilot\" ({pilot}), so pass that deal to someone else"
    expect pass_deal(boss, rollout, "cy").status() == 200
    expect conflict(close_deal(boss, pilot))
      == "{covered} would win it by the deal \"Rollout\" ({rollout}), so close that deal first"

    expect conflict(book_at(boss, prospect("Acme France", "FR"), "bo", "03-02T10:00"))
      == "this may be a relative of \"Acme\" ({acme}), which ann owns, "
        + "so give that id as the parent or in unrelated_to"
  })
}

// Returns the message of a 409.
fn conflict(reply: Reply) -> Text {
  expect reply.status() == 409
  reply.text_at("message")
}

type Way = open_new | link_branch | link_parent | close_older | split_off_older

test "every refusal changes nothing, and names just the covered company and the winning deal"
    with scenarios {
  set_time_limit(5m)
  way = each(Way.all)
  odd = each("", ` "{deal}" {title} {company} \ <é> '{`, "\n" + "é".repeat(95))
  (name, title) = ("Lyon{odd}", "Pilot{odd}")
  with_server(() => {
    (boss, _) = open_office()
    let_cy_cover(boss)
    head = add_company(boss, "Acme", "DE")
    sister = add_company(boss, "Sister", "DE", parent: head)
    lyon = book_at(boss, prospect(name, "FR", head), "cy", "03-01T10:00").text_at("company")

    // Ann's older deal holds the family while Cy's two join it.
    is_held = way is :close_older | :split_off_older
    older = if is_held { open_deal(boss, sister, "ann", "Older").text_at("id") } else { "" }
    other = add_company(boss, "Other", "FR")
    [deal, spare] = [title[..], "Spare"].map(it => open_deal(boss, other, "cy", it).text_at("id"))
      else panic("two were opened")
    if is_held { expect set_parent(boss, other, head).status() == 200 }

    before = snapshot(boss)
    renaming = json.object().put("name", "Renamed").put("parent", other).finish()
    refused = match way {
      :open_new => open_deal(boss, sister, "cy", "Unsaved")
      :link_branch => set_parent(boss, other, sister)
      :link_parent => boss.patch("/companies/{lyon}", renaming)
      :close_older => close_deal(boss, older)
      :split_off_older => boss.patch("/companies/{sister}", `{"parent":null}`)
    }

    expect refused.status() == 409 and refused.text_at("error") == "deputy_cannot_own"
    expect snapshot(boss) == before
    message = refused.text_at("message")
    expect message.contains("cy") and message.contains(name)
    for part in [deal, title] { expect message.contains(part) == (way != :open_new) }
    for part in [spare[..], "Acme", "Sister", "Other", "Older", "Spare", "Unsaved", "Renamed"] {
      expect not message.contains(part)
    }
  })
}
