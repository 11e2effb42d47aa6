// What happens to upcoming meetings when their accounts change hands. A meeting's time isn't part
// of its Assignment, which is all that a handover changes.
import json { Json }
import ./calendar { Calendar }
import ./meetings { HostRole, Meeting, Meetings }
import ./ownership { Ownership }
import ./reps
import ./slots { Slot }
import ./state { State }
import ./territories { Plan }
import ./transfers { Transfer }

pub data Assignment { ownership: Ownership, host: Text, host_role: HostRole }

pub type Outcome = stay | move | needs_rescheduling

pub data Effect is Json {
  meeting: Text,
  company: Text,
  slot: Slot,
  outcome: Outcome,
  before: Assignment,
  after: Assignment,
}

// Whether the meeting that an effect is about is stored with its time and this assignment.
spec fn is_stored_as(stored: Meetings, effect: Effect, assignment: Assignment) -> Bool {
  meeting = stored.row(effect.meeting) else return false
  Meeting { slot, host, host_role, .. } = meeting
  slot == effect.slot and assignment == Assignment { ownership: meeting.ownership, host, host_role }
}

// Whether each listed meeting changed just as its effect says, and no other meeting changed.
pub spec fn are_true_effects(listed: [Effect], before: Meetings, after: Meetings) -> Bool {
  (every effect in listed {
    is_stored_as(before, effect, effect.before) and is_stored_as(after, effect, effect.after)
  })
    and every id: Text {
      listed.any(it => it.meeting == id) or after.row(id) == before.row(id)
    }
}

// Returns whether the rightful owner should attend in place of the present host. A deputy goes on
// covering for as long as the owner is the same.
fn needs_new_host(meeting: Meeting, owner: Str) -> Bool {
  meeting.host != owner and (meeting.ownership.owner != owner or meeting.host_role.is_former)
}

// `is_owner_free` only matters if the meeting needs a new host.
fn assign(meeting: Meeting, rightful: Ownership, is_owner_free: Bool) -> Assignment {
  claim result.ownership == rightful
  claim (result.host == rightful.owner) == (result.host_role is :owner)

  // Nobody is given a meeting unless they own the account and are free.
  claim result.host == meeting.host or (result.host == rightful.owner and is_owner_free)

  // A new owner attends if they can, and otherwise the meeting is marked.
  claim if rightful.owner != meeting.ownership.owner {
    result.host == rightful.owner or (not is_owner_free and result.host_role.is_former)
  }

  // A marked meeting keeps its mark until the owner attends, which they do as soon as they can.
  claim if meeting.host_role.is_former {
    result.host == rightful.owner or (not is_owner_free and result.host_role.is_former)
  }

  // Any other meeting is left with its host for as long as its owner is the same.
  claim if rightful.owner == meeting.ownership.owner and not meeting.host_role.is_former {
    result.host == meeting.host and result.host_role == meeting.host_role
  }

  is_wanted = needs_new_host(meeting, rightful.owner)
  if meeting.host == rightful.owner or (is_wanted and is_owner_free) {
    return Assignment { ownership: rightful, host: rightful.owner, host_role: :owner }
  }

  host_role = if is_wanted { meeting.host_role.former() } else { meeting.host_role }
  Assignment { ownership: rightful, host: meeting.host, host_role }
}

data Case { id: Text, meeting: Meeting, rightful: Ownership }

// Returns what it takes to give these meetings their rightful owners, in the order of booking.
fn effects(state: State, ids: [Text], now: Moment) -> List<Effect> {
  claim result.all_distinct(it => it.meeting)
  claim every effect in result { is_stored_as(state.meetings, effect, effect.before) }
  claim every effect in result {
    state.meetings.row(effect.meeting) is some(meeting)
      and meeting.may_pass_to(
        effect.after.ownership.owner, effect.after.host, effect.after.host_role,
      )
  }

  var owners = ownership.Lookup(state), cases = List<Case>()
  in_order = in_booking_order(ids)
  for done, id in in_order {
    invariant cases.size == done and every index in 0..done { cases[index].id == in_order[index] }
    invariant every case in cases { state.meetings.row(case.id) == some(case.meeting) }

    meeting = state.meetings.get(id) else panic("meetings are never removed")
    cases.push(Case { id, rightful: owners.of_company(state, meeting.company), meeting })
  }

  movable =
    movable_meetings(state, cases.filter(it => needs_new_host(it.meeting, it.rightful.owner)), now)
  cases.map(case => effect_on(state, case, movable.has(case.id), now))
}

fn in_booking_order(ids: [Text]) -> List<Text> {
  claim result.all_distinct(it => it)

  Set.of(ids).keys().sorted()
}

// Returns the ids of the meetings that their rightful owners can attend at the promised time.
fn movable_meetings(state: State, cases: [Case], now: Moment) -> Set<Text> {
  until = cases.map(it => it.meeting.slot.end()).max() else return Set()
  var calendars = Map<Text, Calendar>()
  for owner in Set.of(cases.map(it => it.rightful.owner)) {
    calendars[owner] = reps.calendar_of(state, owner, now, until)
  }

  for Case { meeting, .. } in cases {
    edit calendar = calendars.get(meeting.host) else continue
    for quarter in meeting.slot.quarters() { _ = calendar.booked.swap_remove(quarter) }
  }

  goes = transfers.settle(cases.map((Case { meeting, rightful, .. }) => {
    calendar = calendars.get(rightful.owner) else panic("every owner's calendar was loaded")
    is_possible = calendar.is_free(meeting.slot)
    Transfer { from: meeting.host, to: rightful.owner, slot: meeting.slot, is_possible }
  }))

  var movable = Set<Text>()
  for index, case in cases {
    if goes[index] { _ = movable.add(case.id) }
  }

  movable
}

fn effect_on(state: State, case: Case, is_owner_free: Bool, now: Moment) -> Effect {
  claim result.meeting == case.id
  claim if state.meetings.row(case.id) == some(case.meeting) {
    is_stored_as(state.meetings, result, result.before)
  }

  claim case.meeting.may_pass_to(
    result.after.ownership.owner, result.after.host, result.after.host_role,
  )

  assignment = assign(case.meeting, case.rightful, is_owner_free)
  effect_between(state, case.id, case.meeting, assigned(case.meeting, assignment), now)
}

// Compares a meeting as it was with what a change leaves of it.
fn effect_between(state: State, id: Str, was: Meeting, meeting: Meeting, now: Moment) -> Effect {
  claim result.meeting == id and result.slot == was.slot
  claim result.before == assignment_of(was) and result.after == assignment_of(meeting)

  (before, after) = (assignment_of(was), assignment_of(meeting))
  outcome: Outcome = if meeting.status(state, now) is :needs_rescheduling {
    :needs_rescheduling
  } else if after.ownership.owner == before.ownership.owner and after.host == before.host {
    :stay
  } else {
    :move
  }

  Effect { meeting: id, company: was.company, slot: was.slot, outcome, before, after }
}

fn assignment_of(meeting: Meeting) -> Assignment {
  Assignment { ownership: meeting.ownership, host: meeting.host, host_role: meeting.host_role }
}

fn assigned(meeting: Meeting, to: Assignment) -> Meeting {
  Meeting { ..meeting, ownership: to.ownership, host: to.host, host_role: to.host_role }
}

fn apply(edit state: State, changes: [Effect]) {
  proved require changes.all_distinct(it => it.meeting)
  proved require every change in changes { is_stored_as(state.meetings, change, change.before) }
  claim every change in changes { is_stored_as(state.meetings, change, change.after) }
  claim every id: Text {
    changes.any(it => it.meeting == id) or state.meetings.row(id) == (old state.meetings).row(id)
  }

  for done, change in changes {
    invariant every index, other in changes {
      is_stored_as(state.meetings, other, if index < done { other.after } else { other.before })
    }

    if change.after == change.before { continue }
    meeting = state.meetings.get(change.meeting) else panic("meetings are never removed")
    state.meetings.put(change.meeting, assigned(meeting, change.after))
  }
}

fn upcoming_with(state: State, company_ids: [Text], now: Moment) -> List<Text> {
  Set.of(company_ids).keys().flat_map(id => meetings.upcoming_with(state.meetings, id, now))
}

// Call this in any change that may give these companies another owner or rule. It returns the
// effect on each of their upcoming meetings.
pub fn update_meetings(edit state: State, company_ids: [Text], now: Moment) -> List<Effect> {
  claim are_true_effects(result, old state.meetings, state.meetings)

  changes = effects(state, upcoming_with(state, company_ids, now), now)
  apply(edit state, changes)
  changes
}

// Returns the effects on these companies' upcoming meetings of a change that hands none over.
pub fn leave_meetings(state: State, company_ids: [Text], now: Moment) -> List<Effect> {
  claim are_true_effects(result, state.meetings, state.meetings)

  in_booking_order(upcoming_with(state, company_ids, now)).map(id => {
    meeting = state.meetings.get(id) else panic("meetings are never removed")
    effect_between(state, id, meeting, meeting, now)
  })
}

// Puts a new territory plan in force, and returns its effect on each upcoming meeting.
pub fn change_plan(edit state: State, plan: Plan, now: Moment) -> List<Effect> {
  claim are_true_effects(result, old state.meetings, state.meetings)

  state.plans.insert(state.plans.size() + 1, plan)
  changes = effects(state, meetings.upcoming(state.meetings, now), now)
  apply(edit state, changes)
  changes
}
