// Whose times a customer is offered: the owner's, or a deputy's when the wait is too long.
import error
import json { Json }
import tzdata
import ./calendar { Calendar }
import ./meetings
import ./reps { Rep }
import ./slots { Minutes }
import ./state { State }

// What the customer asks for: a meeting of this length that starts at `from` or later.
pub data Wish { from: Moment, minutes: Minutes }

const max_lead = 24h * 3_653

pub fn Wish.new(from: Moment?, minutes: Minutes, now: Moment) -> Wish {
  asked = from else now
  error.check(asked - now <= max_lead, "from must be within ten years")
  Wish { from: max(asked, now + 1us), minutes }
}

// A deputy may take a meeting at `start` if the wait for the owner is too long, and this is sooner.
pub fn may_cover(
  start: Moment,
  from: Moment,
  owner_next_free: Moment?,
  max_wait: Duration,
) -> Bool {
  next = owner_next_free else return true
  next - from > max_wait and start < next
}

pub data Offer is Json {
  host: Text,
  is_deputy: Bool,
  times: List<Moment>,
  owner_next_free: Moment?,
}

pub fn offer(state: State, owner: Str, wish: Wish, limit: Int) -> Offer {
  require limit >= 1

  rep = stored_rep(state, owner)
  times = free_times(state, owner, wish, limit)
  owner_next_free = times.first()
  if rep.deputy is some(deputy) {
    sooner = free_times(state, deputy, wish, limit)
      .filter(start => may_cover(start, wish.from, owner_next_free, rep.max_wait()))
    if not sooner.is_empty() {
      return Offer { host: deputy, is_deputy: true, times: sooner, owner_next_free }
    }
  }

  Offer { host: owner, is_deputy: false, times, owner_next_free }
}

pub fn is_cover_offered(state: State, owner: Str, host: Str, wish: Wish, start: Moment) -> Bool {
  rep = stored_rep(state, owner)
  owner_next_free = free_times(state, owner, wish, 1).first()
  rep.deputy == host and may_cover(start, wish.from, owner_next_free, rep.max_wait())
}

fn free_times(state: State, rep: Str, wish: Wish, limit: Int) -> List<Moment> {
  until = wish.from + calendar.search_window + 1m * wish.minutes
  calendar_of(state, rep, wish.from, until)
    .free_slots(wish.from, wish.minutes, limit)
    .map(slot => slot.start)
}

// Returns a calendar that's right for slots that lie between `from` and `until`.
pub fn calendar_of(state: State, id: Str, from: Moment, until: Moment) -> Calendar {
  rep = stored_rep(state, id)
  Calendar {
    zone: tzdata.load(rep.time_zone) else panic("a ZoneName is a known zone"),
    hours: rep.hours,
    absences: state.absences.all().under(id).values().filter(absence => absence.end > from),
    booked: meetings.booked_quarters(state.meetings, id, from, until),
  }
}

fn stored_rep(state: State, id: Str) -> Rep {
  state.reps.get(id) else panic("representatives are never removed")
}
