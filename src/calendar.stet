// When one representative is free.
import json { Json }
import time { TimeOfDay }
import zone { LocalTime, Zone }
import ./slots { Minutes, Quarter, Slot }

pub type Weekday = mon | tue | wed | thu | fri | sat | sun

// Working hours by the local clock. A shift that doesn't end after its start runs into the next
// day.
pub data Shift is Json { days: List<Weekday>, start: TimeOfDay, end: TimeOfDay }
  where 1 <= days.size <= 7, "must have 1 to 7 days"

const ms_per_quarter = 15m.ms()
const ms_per_day = 24h.ms()

// Returns whether the whole quarter of an hour that begins at `local` is in this shift.
fn Shift.covers(self, local: LocalTime) -> Bool {
  (start, end) = (@start.ms_since_midnight(), @end.ms_since_midnight())
  length = if start < end { end - start } else { end - start + ms_per_day }
  @days.any(day => {
    days_since = (local.date.weekday() - 1 - Int(day)).floor_mod(7)
    elapsed = days_since * ms_per_day + local.time.ms_since_midnight() - start
    0 <= elapsed <= length - ms_per_quarter
  })
}

pub data Absence is Json { start: Moment, end: Moment }
  where start < end, "must end after it starts"

pub fn Absence.overlaps(self, slot: Slot) -> Bool { @start < slot.end() and slot.start < @end }

pub data Calendar {
  zone: Zone,
  hours: List<Shift>,
  absences: List<Absence> = [],
  booked: Set<Quarter> = Set(),
}

fn Calendar.is_working(self, quarter: Quarter) -> Bool {
  local = @zone.to_local(slots.start_of(quarter))
  @hours.any(shift => shift.covers(local))
}

pub fn Calendar.is_free(self, slot: Slot) -> Bool {
  slot.quarters().all(quarter => not @booked.has(quarter) and @is_working(quarter))
    and not @absences.any(absence => absence.overlaps(slot))
}

// A search for free time gives up after a year.
pub const search_window = 24h * 366
const searched_quarters = search_window.ms() / ms_per_quarter

// Returns the first `limit` free slots that start at `from` or later.
pub fn Calendar.free_slots(self, from: Moment, minutes: Minutes, limit: Int) -> List<Slot> {
  claim every slot in result { from <= slot.start and slot.minutes == minutes }

  // No moment of an offered meeting falls in an absence, and none of its quarters is booked.
  claim every slot in result {
    @absences.all(away => away.end <= slot.start or slot.start + 1m * minutes <= away.start)
      and slot.quarters().all(quarter => not @booked.has(quarter))
  }

  var found = List<Slot>()
  first = slots.quarter_at(from - 1us) + 1
  for quarter in first..first + searched_quarters {
    if found.size >= limit { break }
    slot = Slot { start: slots.start_of(quarter), minutes }
    if @is_free(slot) { found.push(slot) }
  }

  found
}
