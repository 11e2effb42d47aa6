// Whose times a customer is offered: the owner's, or a deputy's when the wait is too long.
import error
import json { Json }
import ./calendar { Calendar }
import ./reps { Rep }
import ./slots { Minutes, Slot, Start }
import ./state { State }

// What the customer asks for: a meeting of this length that starts at `from` or later.
pub data Wish { from: Moment, minutes: Minutes }

const max_lead = 24h * 3_653

pub fn Wish.new(from: Moment?, minutes: Minutes, now: Moment) -> Wish {
  claim if succeeds { result.from >= now + 1us and result.minutes == minutes }

  asked = from else now
  error.check(asked - now <= max_lead, "from must be within ten years")
  Wish { from: max(asked, now + 1us), minutes }
}

// A deputy may take a meeting at `start` if the wait for the owner is too long, and this is sooner.
pub fn may_cover(
  start: Moment,
  from: Moment,
  owner_next_free: Moment?,
  max_wait: Duration,
) -> Bool {
  next = owner_next_free else return true
  next - from > max_wait and start < next
}

// Whether this is a free time in the year that a wish looks ahead.
spec fn can_meet(diary: Calendar, wish: Wish, start: Start) -> Bool {
  wish.from <= start < wish.from + 24h * 366
    and diary.has_room(Slot { start, minutes: wish.minutes })
}

// Whether the owner can neither meet within the days that a customer may wait, nor by `start`.
pub spec fn needs_cover(owner: Rep, diary: Calendar, wish: Wish, start: Moment) -> Bool {
  every free: Start {
    if can_meet(diary, wish, free) {
      free - wish.from > 24h * owner.max_wait_days and free > start
    }
  }
}

pub data Offer is Json { host: Text, is_deputy: Bool, times: List<Start>, owner_next_free: Moment? }

spec fn are_free_from_first(times: [Start], diary: Calendar, wish: Wish) -> Bool {
  (every start in times { can_meet(diary, wish, start) }) and every start: Start {
    if can_meet(diary, wish, start) { times.size > 0 and times[0] <= start }
  }
}

pub fn offer(state: State, owner: Str, wish: Wish, limit: Int) -> Offer {
  require limit >= 1
  spec owner_rep = reps.stored(state.reps, owner)
  spec owner_diary = calendar_for(state, owner, wish)
  claim if result.is_deputy {
    owner_rep.deputy == result.host
      and not result.times.is_empty()
      and every start in result.times { needs_cover(owner_rep, owner_diary, wish, start) }
  } else {
    result.host == owner
  }

  // A customer isn't left to wait too long while the deputy could meet them sooner.
  claim if not result.is_deputy and owner_rep.deputy is some(deputy) {
    diary = calendar_for(state, deputy, wish)
    every start: Start {
      not (can_meet(diary, wish, start) and needs_cover(owner_rep, owner_diary, wish, start))
    }
  }

  // The times are the host's, and begin with their earliest.
  claim are_free_from_first(result.times, calendar_for(state, result.host, wish), wish)

  rep = reps.stored(state.reps, owner)
  times = free_times(state, owner, wish, limit)
  owner_next_free = times.first()
  if rep.deputy is some(deputy) {
    sooner = free_times(state, deputy, wish, limit)
      .filter(start => may_cover(start, wish.from, owner_next_free, rep.max_wait()))
    if not sooner.is_empty() {
      return Offer { host: deputy, is_deputy: true, times: sooner, owner_next_free }
    }
  }

  Offer { host: owner, is_deputy: false, times, owner_next_free }
}

pub fn is_cover_offered(state: State, owner: Str, host: Str, wish: Wish, start: Moment) -> Bool {
  spec owner_rep = reps.stored(state.reps, owner)
  claim result
    == (owner_rep.deputy == host
      and needs_cover(owner_rep, calendar_for(state, owner, wish), wish, start))

  rep = reps.stored(state.reps, owner)
  owner_next_free = free_times(state, owner, wish, 1).first()
  rep.deputy == host and may_cover(start, wish.from, owner_next_free, rep.max_wait())
}

fn free_times(state: State, rep: Str, wish: Wish, limit: Int) -> List<Start> {
  claim if limit >= 1 {
    are_free_from_first(result, calendar_for(state, rep, wish), wish)
  }

  calendar_for(state, rep, wish).free_slots(wish.from, wish.minutes, limit).map(slot => slot.start)
}

// Returns a calendar that's right for every slot that a wish could be offered.
pub fn calendar_for(state: State, rep: Str, wish: Wish) -> Calendar {
  reps.calendar_of(state, rep, wish.from, wish.from + calendar.search_window + 1m * wish.minutes)
}
