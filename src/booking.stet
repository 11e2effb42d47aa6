// Promising a time to a customer.
import error
import ./calendar
import ./meetings { UnrelatedIds, HostRole, Meeting, Rescheduling }
import ./names { Name }
import ./offers { Wish }
import ./ownership
import ./reps
import ./slots { Slot, Start }
import ./state { State }

// One of an offer's times, with what was asked for to get that offer.
pub data Choice { wish: Wish, host: Text, start: Start }

fn Choice.slot(self) -> Slot { Slot { start: @start, minutes: @wish.minutes } }

// Whether the host is free at the chosen time, and is the owner or a deputy whose cover is needed.
spec fn is_on_offer(state: State, owner: Str, choice: Choice) -> Bool {
  opaque
  Choice { wish, host, start } = choice
  rep = reps.stored(state.reps, owner)
  wish.from <= start < wish.from + 24h * 366
    and (host == owner
      or (rep.deputy == host
        and offers.needs_cover(rep, offers.calendar_for(state, owner, wish), wish, start)))
    and reps.calendar_of(state, host, start, start + 1m * wish.minutes)
      .has_room(Slot { start, minutes: wish.minutes })
}

// Whether a meeting is as it was chosen, and has its company's owner, whoever hosts it.
spec fn is_as_chosen(state: State, meeting: Meeting, choice: Choice) -> Bool {
  ownership.of_company(state, meeting.company) == meeting.ownership
    and is_on_offer(state, meeting.ownership.owner, choice)
    and meeting.slot == Slot { start: choice.start, minutes: choice.wish.minutes }
    and meeting.host == choice.host
    and not meeting.host_role.is_former
}

// A territory change may hand over every upcoming meeting at once, and has to fit in one change.
const max_upcoming = 10_000

pub fn new_meeting(
  state: State,
  company: Str,
  contact: Name,
  unrelated_to: UnrelatedIds,
  choice: Choice,
  user: Str,
  now: Moment,
) -> Meeting {
  claim if succeeds {
    result.company == company and is_as_chosen(state, result, choice)
  }

  if state.meetings.all_by(it => it.uncanceled_start).after(now).count() >= max_upcoming {
    fail error.conflict("there are too many upcoming meetings", code: "too_many_meetings")
  }

  decided = ownership.required(state, company)
  host_role = check_choice(state, decided.owner, choice)
  Meeting {
    company,
    contact,
    slot: choice.slot(),
    ownership: decided,
    host: choice.host,
    host_role,
    booked_by: user,
    unrelated_to,
  }
}

// A handover may rewrite every upcoming meeting, with its records. This keeps them all within
// `max_rewritten_meetings`, in routes/limits.stet.
const max_reschedulings = 50

// `others` has to be without this meeting, so that its new time may overlap its old one.
pub fn reschedule(others: State, edit meeting: Meeting, choice: Choice, user: Str, now: Moment) {
  claim if succeeds {
    meeting.company == (old meeting).company and is_as_chosen(others, meeting, choice)
  }

  if meeting.reschedulings.size >= max_reschedulings {
    fail error.conflict("cancel this meeting and book another", code: "too_many_reschedulings")
  }

  // The saved owner can be out of date if a fast clock made the meeting look past during a
  // handover.
  decided = ownership.required(others, meeting.company)
  meeting = Meeting {
    ..meeting,
    ownership: decided,
    slot: choice.slot(),
    host: choice.host,
    host_role: check_choice(others, decided.owner, choice),
    reschedulings: meeting.reschedulings + [Rescheduling { previous: meeting.slot, user, at: now }],
  }
}

// Fails unless the choice is still on offer. The owner's own times always are, since a customer may
// prefer to wait.
fn check_choice(state: State, owner: Str, choice: Choice) -> HostRole {
  claim succeeds == is_on_offer(state, owner, choice)

  Choice { wish, host, start } = choice
  error.check(
    wish.from <= start < wish.from + calendar.search_window,
    "start must be in the future, and in the year after from",
  )

  if host != owner and not offers.is_cover_offered(state, owner, host, wish, start) {
    fail error.conflict(
      "that host isn't on offer for this account at that time",
      code: "wrong_host",
    )
  }

  if not reps.calendar_of(state, host, start, choice.slot().end()).is_free(choice.slot()) {
    fail error.conflict("the host isn't free at that time", code: "not_free")
  }

  if host == owner { :owner } else { :deputy }
}
