// These tests break each rule in `State.rules` on purpose. The routes never do, so nothing else
// would notice if a rule were weakened or removed.
import ./companies { Company }
import ./deals { Deal }
import ./domains
import ./meetings { HostRole, Meeting, Rescheduling }
import ./ownership { Ownership }
import ./reps { Rep }
import ./roles { Role }
import ./samples { at, slot_at }
import ./slots { Slot }
import ./territories { Territory }

const some_rep = Rep { name: "Di", time_zone: "UTC", hours: [] }

fn plan_for(rep: Str) -> Plan { Plan { territories: [], fallback: rep } }

fn deal_with(company: Str) -> Deal {
  Deal { company, title: "Renewal", rep: "bo", opened_at: Moment.epoch() }
}

// Ann has a meeting with Acme, which has a branch in Lyon. Bo has a deal with Zeta.
fn office() -> State {
  var state = State {}
  state.plans.put(1, plan_for("ann"))
  for name in ["acme", "zeta"] {
    state.companies.put(name, Company { name, location: "DE", employees: 9 })
  }

  state.companies.put("lyon", Company {
    name: "Lyon",
    location: "FR",
    employees: 9,
    parent: "acme",
  })

  state.deals.put("d1", deal_with("zeta"))
  state.meetings.put("m", Meeting {
    company: "acme",
    contact: "Kim",
    slot: slot_at("03-02T10:00"),
    ownership: Ownership { owner: "ann", rule: :fallback },
    host: "ann",
    host_role: :owner,
    booked_by: "user",
  })

  state
}

// Returns the first rule that the edit breaks, or "" if it's allowed.
fn broken_rule(role: Role = :manager, now: Str = "03-01T09:00", make_edit: fn(edit State)) -> Text {
  broken_rule_from(office(), role, now, make_edit)
}

fn broken_rule_from(
  before: State,
  role: Role = :manager,
  now: Str = "03-01T09:00",
  make_edit: fn(edit State),
) -> Text {
  var after = copy before, tx = saved_state.fake_tx("user", at(now), role.rank)
  make_edit(edit after)
  saved_state.run_rules(before, after, edit tx)
  tx.broken_rule.map(rule => "{rule.text()}") else ""
}

fn edit_meeting(edit state: State, make_edit: fn(edit Meeting)) {
  expect state.meetings.update("m", make_edit)
}

fn postpone(edit state: State, is_recorded: Bool) {
  edit_meeting(edit state, meeting => {
    record = Rescheduling { previous: meeting.slot, user: "user", at: at("03-01T09:00") }
    if is_recorded { meeting.reschedulings.push(record) }
    meeting.slot = slot_at("03-03T10:00")
  })
}

test "only managers change what decides ownership" {
  rule = "only managers change what decides ownership"
  expect broken_rule(:manager, state => state.reps.put("di", some_rep)) == ""
  expect broken_rule(:assistant, state => state.reps.put("di", some_rep)) == rule
  expect broken_rule(:assistant, state => state.plans.put(2, plan_for("ann"))) == rule
  expect broken_rule(:assistant, state => state.deals.remove("d1")) == rule
  expect broken_rule(:assistant, state => {
    _ = state.companies.update("zeta", it => { it.employees = 1 })
  }) == rule
}

fn rule_unrelated(edit state: State) { state.rulings.put(("acme", "zeta"), rulings.Ruling {}) }

test "only managers change rulings" {
  expect broken_rule(:manager, state => rule_unrelated(edit state)) == ""
  expect broken_rule(:assistant, state => rule_unrelated(edit state))
    == "only managers change rulings"

  var ruled = office()
  rule_unrelated(edit ruled)
  expect broken_rule_from(ruled, :assistant, state => state.rulings.remove(("acme", "zeta")))
    == "only managers change rulings"
}

test "a change to a representative, or a ruling, changes no meeting and no account's owner" {
  is_ruling = each(false, true)
  change = if is_ruling { "a ruling" } else { "a change to a representative" }
  rule = "{change} changes no meeting, and no account's owner"
  var before = office()
  before.reps.put("di", some_rep)
  for other_edit in ["none", "meeting", "plan", "deal", "company"] {
    broken = broken_rule_from(before, state => {
      if is_ruling {
        rule_unrelated(edit state)
      } else {
        state.reps.put("di", Rep { ..some_rep, time_zone: "Asia/Tokyo" })
      }

      match other_edit {
        "meeting" => postpone(edit state, is_recorded: true)
        "plan" => state.plans.put(2, plan_for("ann"))
        "deal" => state.deals.put("d2", deal_with("zeta"))
        "company" => _ = state.companies.update("zeta", it => { it.employees = 1 })
        else => {}
      }
    })

    expect broken == if other_edit == "none" { "" } else { rule }
  }
}

test "a change of domains alone changes no meeting" {
  domain = domains.Domain.read("acme.com") else panic("that's a domain")
  var before = office()
  hand_over(edit before, "ann", :former_owner)
  (is_resized, is_passed_on) = (each(false, true), each(false, true))
  broken = broken_rule_from(before, state => {
    _ = state.companies.update("acme", it => it.domains.push(domain))
    if is_resized {
      _ = state.companies.update("acme", it => { it.employees = 1 })
    }

    if is_passed_on {
      edit_meeting(edit state, it => { it = Meeting { ..it, host: "cy", host_role: :owner } })
    }
  })

  expect broken
    == if is_passed_on and not is_resized {
      "a change of domains alone changes no meeting"
    } else {
      ""
    }
}

type Tampering = cancel | postpone | book | change_company | change_contact

test "a change of ownership changes nothing of a meeting but its owner, rule and host" {
  tampering = each(Tampering.all)
  broken = broken_rule(state => {
    state.plans.put(2, plan_for("ann"))
    match tampering {
      :cancel => edit_meeting(edit state, it => { it.canceled_by = "user" })
      :postpone => postpone(edit state, is_recorded: true)
      :book => {
        first = state.meetings.get("m") else panic("the office has a meeting")
        state.meetings.put("n", Meeting { ..first, slot: slot_at("03-03T10:00") })
      }
      :change_company => edit_meeting(edit state, it => { it.company = "lyon" })
      :change_contact => edit_meeting(edit state, it => { it.contact = "Lee" })
    }
  })

  expect broken == "a change of ownership changes nothing of a meeting but its owner, rule and host"
}

test "a promised time changes only by a recorded rescheduling" {
  rule = "a promised time changes only by a recorded rescheduling"
  expect broken_rule(state => postpone(edit state, is_recorded: true)) == ""
  expect broken_rule(state => postpone(edit state, is_recorded: false)) == rule
  expect broken_rule(state => state.meetings.remove("m")) == rule
}

test "records of earlier times are never erased, rewritten or made up" {
  var postponed = office()
  postpone(edit postponed, is_recorded: true)
  first = Rescheduling { previous: slot_at("03-02T10:00"), user: "user", at: at("03-01T09:00") }
  second = Rescheduling { ..first, previous: slot_at("03-03T10:00") }
  (same, later) = (slot_at("03-03T10:00"), slot_at("03-04T10:00"))
  edits: List<(Slot, List<Rescheduling>, Bool)> = [
    (later, [first, second], true),
    (same, [first, second], true),
    (same, [], false),
    (same, [first, first], false),
    (later, [second], false),
    (later, [Rescheduling { ..first, user: "other" }, second], false),
    (later, [first, Rescheduling { ..second, user: "other" }], false),
    (slot_at("03-04T10:00", 30), [first, second], false),
  ]

  for (slot, reschedulings, is_allowed) in edits {
    broken = broken_rule_from(postponed, state => edit_meeting(edit state, it => {
      it = Meeting { ..it, slot, reschedulings }
    }))

    expect broken
      == if is_allowed { "" } else { "a promised time changes only by a recorded rescheduling" }
  }
}

// Gives every account to Cy.
fn hand_over(edit state: State, host: Str, host_role: HostRole) {
  state.plans.put(state.plans.size() + 1, plan_for("cy"))
  edit_meeting(edit state, it => {
    it = Meeting { ..it, ownership: Ownership { owner: "cy", rule: :fallback }, host, host_role }
  })
}

test "a meeting that's handed over is marked until its owner hosts it or it's rescheduled" {
  rule = "a meeting that's handed over is marked until its owner hosts it or it's rescheduled"
  var before = office()
  if each(false, true) { hand_over(edit before, "ann", :former_owner) }
  expect broken_rule_from(before, state => hand_over(edit state, "cy", :owner)) == ""
  expect broken_rule_from(before, state => hand_over(edit state, "ann", :former_owner)) == ""
  expect broken_rule_from(before, state => hand_over(edit state, "ann", :deputy)) == rule
  expect broken_rule_from(before, state => hand_over(edit state, "ann", :former_deputy)) == rule
  expect broken_rule_from(before, state => hand_over(edit state, "bo", :former_owner)) == rule
}

test "a past or canceled meeting never changes" {
  broken =
    broken_rule(now: "03-02T10:00", state => edit_meeting(edit state, it => { it.contact = "Lee" }))
  expect broken == "a past or canceled meeting never changes"

  var canceled = office()
  edit_meeting(edit canceled, it => { it.canceled_by = "user" })
  expect broken_rule_from(canceled, state => edit_meeting(edit state, it => {
    it.canceled_by = none
  })) == broken
}

test "representatives and companies stay, and an open deal only closes or passes" {
  rule = "representatives and companies stay, and an open deal only closes or passes"
  var before = office()
  before.reps.put("di", some_rep)
  closed = Deal { ..deal_with("zeta"), closed_at: Moment.epoch() }
  before.deals.put("d0", closed)
  expect broken_rule_from(before, state => state.deals.put("d1", closed)) == ""
  expect broken_rule_from(before, state => state.deals.put("d0", deal_with("zeta"))) == rule
  expect broken_rule_from(before, state => state.deals.put("d1", deal_with("acme"))) == rule
  expect broken_rule_from(before, state => state.deals.remove("d1")) == rule
  expect broken_rule_from(before, state => state.reps.remove("di")) == rule

  passed = Deal { ..deal_with("zeta"), rep: "di", pass_id: "p" }
  expect broken_rule_from(before, state => state.deals.put("d1", passed)) == ""
  expect broken_rule_from(before, state => pass(edit state, "d0", "di")) == rule
  for tampered in [
    Deal { ..passed, rep: "bo" },
    Deal { ..passed, company: "acme" },
    Deal { ..passed, title: "Pilot" },
    Deal { ..passed, opened_at: at("03-01T09:00") },
    Deal { ..passed, closed_at: at("03-01T09:00") },
  ] {
    expect broken_rule_from(before, state => state.deals.put("d1", tampered)) == rule
  }
}

// By its id, the usual pass is later than the office's meeting.
fn pass(edit state: State, id: Str, rep: Str, pass_id: Text? = "p") {
  expect state.deals.update(id, it => { it = Deal { ..it, rep, pass_id } })
}

test "a pass is recorded as later than every booking so far" {
  rule = "a pass is recorded as later than every booking so far"
  expect broken_rule(state => pass(edit state, "d1", "di", pass_id: "n")) == ""
  expect broken_rule(state => pass(edit state, "d1", "di", pass_id: "l")) == rule
  expect broken_rule(state => pass(edit state, "d1", "di", pass_id: none)) == rule
}

test "passing a deal changes no other deal, and no other family's owner or meetings" {
  var before = office()
  before.deals.put("d2", deal_with("zeta"))
  for other_edit in ["none", "deal", "plan", "company", "meeting"] {
    broken = broken_rule_from(before, state => {
      pass(edit state, "d1", "di")
      match other_edit {
        "deal" => pass(edit state, "d2", "di")
        "plan" => state.plans.put(2, plan_for("ann"))
        "company" => _ = state.companies.update("acme", it => { it.employees = 1 })
        "meeting" => edit_meeting(edit state, it => {
          it = Meeting { ..it, ownership: Ownership { owner: "di", rule: :fallback }, host: "di" }
        })
        else => {}
      }
    })

    expect broken == match other_edit {
      "none" => ""
      "meeting" => "passing a deal changes no other family's meetings"
      else => "passing a deal changes no other deal, company or territory"
    }
  }
}

test "no company is given another's name" {
  rule = "no company is given another's name"
  twin = Company { name: "Ac-Me", location: "FR", employees: 9 }
  expect broken_rule(state => state.companies.put("twin", twin)) == rule
  expect broken_rule(state => {
    _ = state.companies.update("zeta", it => it.aliases.push("A C M E"))
  }) == rule

  // A pair that's already saved is told apart by spelling, and can still be linked.
  var before = office()
  before.companies.put("twin", twin)
  expect ["AC-ME", "Acme", "Ac Me"].filter_map(name => companies.named(before.companies, name))
    == ["twin", "acme", "acme"]
  expect broken_rule_from(before, state => {
    _ = state.companies.update("twin", it => { it.parent = "acme" })
  }) == ""
}

test "a new customer's meeting answers for each listed rival, and keeps that answer" {
  rule = "a new customer's meeting answers for each listed rival, and keeps that answer"
  bookings: List<(Text?, List<Text>, Text)> = [
    (none, [], rule),
    (none, ["acme"], rule),
    (none, ["acme", "zeta"], ""),
    ("acme", [], ""),
  ]
  for (parent, unrelated_to, expected) in bookings {
    broken = broken_rule(:assistant, state => {
      state.companies.put("new", Company {
        name: "Zeta Lyon",
        location: "FR",
        employees: 9,
        parent,
      })

      first = state.meetings.get("m") else panic("the office has a meeting")
      state.meetings.put("n", Meeting {
        ..first,
        company: "new",
        slot: slot_at("03-03T10:00"),
        unrelated_to,
      })
    })

    expect broken == expected
  }

  expect broken_rule(state => edit_meeting(edit state, it => it.unrelated_to.push("zeta"))) == rule
}

test "the store refuses a meeting that overlaps another of its host's" {
  state = office()
  meeting = state.meetings.get("m") else panic("the office has a meeting")
  (start, overlaps) = each(("09:00", false), ("09:15", true), ("10:45", true), ("11:00", false))
  expect state.meetings.has_conflict("n", Meeting { ..meeting, slot: slot_at("03-02T{start}") })
    == overlaps
}

test "every upcoming meeting has its rightful owner and rule" {
  rule = "every upcoming meeting has its rightful owner and rule"
  expect broken_rule(state => state.plans.put(2, plan_for("bo"))) == rule
  expect broken_rule(state => state.deals.put("d2", deal_with("lyon"))) == rule
  expect broken_rule(state => {
    _ = state.companies.update("zeta", it => { it.parent = "lyon" })
  }) == rule

  stolen = Ownership { owner: "bo", rule: :fallback }
  broken = broken_rule(state => edit_meeting(edit state, it => {
    it = Meeting { ..it, ownership: stolen, host: "bo" }
  }))

  expect broken == rule
}

test "the family that a company leaves is checked too" {
  var held = office()
  held.deals.put("d2", deal_with("lyon"))
  by_deal = ownership.required(held, "acme")
  edit_meeting(edit held, it => { it = Meeting { ..it, ownership: by_deal, host: "bo" } })
  broken = broken_rule_from(held, state => {
    _ = state.companies.update("lyon", it => { it.parent = none })
  })

  expect broken == "every upcoming meeting has its rightful owner and rule"
}

test "a deputy never acquires an account by a deal that they got after covering" {
  rule = "a deputy never acquires an account by a deal that they got after covering"
  var covered = office()
  edit_meeting(edit covered, it => { it = Meeting { ..it, host: "bo", host_role: :deputy } })

  // By their ids, d1 is older than the meeting and n is newer.
  covered.deals.put("n", deal_with("zeta"))
  now = "03-03T09:00"
  expect broken_rule_from(covered, now: now, state => state.deals.put("o", deal_with("lyon")))
    == rule

  keeps_older_deal = each(true, false)
  if not keeps_older_deal { covered.deals.remove("d1") }
  broken = broken_rule_from(covered, now: now, state => {
    _ = state.companies.update("zeta", it => { it.parent = "lyon" })
  })

  expect broken == if keeps_older_deal { "" } else { rule }
}

test "a deal that's older than a cover counts from when it was passed to the deputy" {
  rule = "a deputy never acquires an account by a deal that they got after covering"
  var covered = office()
  edit_meeting(edit covered, it => { it = Meeting { ..it, host: "cy", host_role: :deputy } })
  covered.deals.put("d2", deal_with("lyon"))
  now = "03-03T09:00"
  expect broken_rule_from(covered, now: now, state => pass(edit state, "d2", "di")) == ""
  expect broken_rule_from(covered, now: now, state => pass(edit state, "d2", "cy")) == rule

  // If the next deal in line was Cy's before the cover, the older one wins Cy nothing.
  (pass_id, expected) = each(("l", ""), ("n", rule))
  covered.deals.put("d4", deal_with("acme"))
  pass(edit covered, "d4", "cy", pass_id)
  expect broken_rule_from(covered, now: now, state => pass(edit state, "d2", "cy")) == expected

  covered.deals.put("d3", deal_with("acme"))
  expect broken_rule_from(covered, now: now, state => pass(edit state, "d2", "cy")) == rule
}

fn give_name(edit state: State, field: Str, name: Str) {
  match field {
    "rep" => state.reps.put("di", Rep { ..some_rep, name })
    "company" => _ = state.companies.update("zeta", it => { it.name = name })
    "alias" => _ = state.companies.update("zeta", it => it.aliases.push(name))
    "title" => state.deals.put("d2", Deal { ..deal_with("zeta"), title: name })
    "contact" => edit_meeting(edit state, it => { it.contact = name })
    else => {
      territory = Territory { name, rep: "ann", locations: ["JP"] }
      state.plans.put(state.plans.size() + 1, Plan { territories: [territory], fallback: "ann" })
    }
  }
}

test "nothing is given an invisible name, but it may keep one" {
  rule = "nothing is given an invisible name"
  field = each("rep", "company", "alias", "title", "contact", "territory")
  expect broken_rule(:manager, state => give_name(edit state, field, "+\u{200b}")) == ""
  expect broken_rule(:manager, state => give_name(edit state, field, "\u{200b}")) == rule

  var older = office()
  give_name(edit older, field, "\u{200b}")
  expect broken_rule_from(older, state => give_name(edit state, field, "\u{200b}")) == ""
  if field != "title" {  // No deal's title ever changes.
    expect broken_rule_from(older, state => give_name(edit state, field, "\u{2060}")) == rule
  }
}
