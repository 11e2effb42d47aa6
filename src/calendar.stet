// When one representative is free.
import json { Json }
import time { TimeOfDay }
import zone { LocalTime, Zone }
import ./slots { Minutes, Quarter, Slot }

pub type Weekday = mon | tue | wed | thu | fri | sat | sun

// Working hours by the local clock. A shift that doesn't end after its start runs into the next
// day.
pub data Shift is Json { days: List<Weekday>, start: TimeOfDay, end: TimeOfDay }
  where 1 <= days.size <= 7, "must have 1 to 7 days"

const ms_per_quarter = 15m.ms()
const ms_per_day = 24h.ms()

// Whether the quarter of an hour at `time`, in ms since midnight, is in this shift. Monday is 0.
spec fn Shift.has_quarter(self, weekday: Int, time: Int) -> Bool {
  (start, end) = (@start.ms_since_midnight(), @end.ms_since_midnight())
  began_today = @days.any(day => Int(day) == weekday) and start <= time
  began_yesterday = @days.any(day => (Int(day) + 1) % 7 == weekday)
  ends_in_time = time + 15 * 60 * 1_000 <= end
  if start < end {
    began_today and ends_in_time
  } else {
    (began_today and time + 15 * 60 * 1_000 <= end + 24 * 60 * 60 * 1_000)
      or (began_yesterday and ends_in_time)
  }
}

// Returns whether the whole quarter of an hour that begins at `local` is in this shift.
fn Shift.covers(self, local: LocalTime) -> Bool {
  claim result == @has_quarter(local.date.weekday() - 1, local.time.ms_since_midnight())

  (start, end) = (@start.ms_since_midnight(), @end.ms_since_midnight())
  length = if start < end { end - start } else { end - start + ms_per_day }
  @days.any(day => {
    days_since = (local.date.weekday() - 1 - Int(day)).floor_mod(7)
    elapsed = days_since * ms_per_day + local.time.ms_since_midnight() - start
    0 <= elapsed <= length - ms_per_quarter
  })
}

pub data Absence is Json { start: Moment, end: Moment }
  where start < end, "must end after it starts"

pub fn Absence.overlaps(self, slot: Slot) -> Bool { @start < slot.end() and slot.start < @end }

pub data Calendar {
  zone: Zone,
  hours: List<Shift>,
  absences: List<Absence> = [],
  booked: Set<Quarter> = Set(),
}

spec fn Calendar.is_on_shift(self, quarter: Quarter) -> Bool {
  moment = Moment.checked_from_seconds(quarter * 15 * 60) else return false
  local = @zone.to_local(moment)
  @hours.any(shift => shift.has_quarter(local.date.weekday() - 1, local.time.ms_since_midnight()))
}

fn Calendar.is_working(self, quarter: Quarter) -> Bool {
  claim result == @is_on_shift(quarter)

  local = @zone.to_local(slots.start_of(quarter))
  @hours.any(shift => shift.covers(local))
}

// Whether a meeting would be within working hours, and clear of absences and of other meetings.
pub spec fn Calendar.has_room(self, slot: Slot) -> Bool {
  @absences.all(away => away.end <= slot.start or slot.start + 1m * slot.minutes <= away.start)
    and slot.quarters().all(quarter => not @booked.has(quarter) and @is_on_shift(quarter))
}

pub fn Calendar.is_free(self, slot: Slot) -> Bool {
  claim result == @has_room(slot)

  slot.quarters().all(quarter => @is_working(quarter)) and @is_clear(slot)
}

// Returns whether no meeting or absence is in the way.
fn Calendar.is_clear(self, slot: Slot) -> Bool {
  slot.quarters().all(quarter => not @booked.has(quarter))
    and not @absences.any(absence => absence.overlaps(slot))
}

// Returns the first quarter from `from` on that isn't working time, but looks no further than
// `limit`.
fn Calendar.end_of_work(self, from: Quarter, limit: Quarter) -> Quarter {
  claim result >= from and every quarter in from..result { @is_on_shift(quarter) }
  claim result >= limit or not @is_on_shift(result)

  var end = from
  while end < limit and @is_working(end) { end += 1 }
  end
}

// A search for free time gives up after a year.
pub const search_window = 24h * 366
const searched_quarters = search_window.ms() / ms_per_quarter

// Returns the first `limit` free slots that start at `from` or later.
pub fn Calendar.free_slots(self, from: Moment, minutes: Minutes, limit: Int) -> List<Slot> {
  claim every slot in result {
    from <= slot.start < from + 24h * 366 and slot.minutes == minutes
  }

  // No moment of an offered meeting falls in an absence, and none of its quarters is booked.
  claim every slot in result {
    @absences.all(away => away.end <= slot.start or slot.start + 1m * minutes <= away.start)
      and slot.quarters().all(quarter => not @booked.has(quarter))
  }

  claim every slot in result { @has_room(slot) }
  claim every index in 1..result.size { result[index - 1].start < result[index].start }
  claim result.size <= max(limit, 0)

  // A free time within 366 days is left out only if the result is full of earlier ones.
  claim every start: slots.Start {
    if from <= start < from + 24h * 366 and @has_room(Slot { start, minutes }) {
      result.any(it => it.start == start)
        or (result.size >= limit and result.all(it => it.start < start))
    }
  }

  first = slots.quarter_at(from - 1us) + 1

  // Working hours are slow to look up, so this remembers how far they're known to go on.
  var found = List<Slot>(), working_until = first
  for quarter in first..first + searched_quarters {
    invariant every known in quarter..working_until { @is_on_shift(known) }
    invariant every slot in found { slot.start.micros() < quarter * 900_000_000 }
    invariant every start: slots.Start {
      if from <= start
          and start.micros() < quarter * 900_000_000
          and @has_room(Slot { start, minutes }) {
        found.any(it => it.start == start)
      }
    }

    if found.size >= limit { break }
    end = quarter + minutes / 15
    working_until = @end_of_work(max(working_until, quarter), end)
    slot = Slot { start: slots.start_of(quarter), minutes }
    if working_until < end {
      prove slot.quarters()[working_until - quarter] == working_until
    }

    prove @has_room(slot) == (working_until >= end and @is_clear(slot))
    if working_until >= end and @is_clear(slot) { found.push(slot) }
  }

  found
}
