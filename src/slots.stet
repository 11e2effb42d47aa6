// The time that a meeting takes. Calendars are kept in quarters of an hour, which line up in every
// time zone.
import json { Json }

// The number of whole quarters of an hour since 1970.
pub type Quarter = Int

const micros_per_quarter = 15 * 60 * 1_000_000

pub fn quarter_at(moment: Moment) -> Quarter { moment.micros().floor_div(micros_per_quarter) }

pub fn start_of(quarter: Quarter) -> Moment { Moment.from_seconds(quarter * 15 * 60) }

pub type Start = Moment
  where it.micros() % micros_per_quarter == 0, "must be on a quarter of an hour"

pub type Minutes = Int
  where 15 <= it <= max_minutes and it % 15 == 0, "must be a multiple of 15, up to 480"

pub const max_minutes = 8 * 60
pub const usual_minutes: Minutes = 30

pub data Slot is Json { start: Start, minutes: Minutes }

pub fn Slot.end(self) -> Moment { @start + 1m * @minutes }

pub fn Slot.quarters(self) -> List<Quarter> {
  claim result == range_list(quarter_at(@start), quarter_at(@start) + @minutes / 15)

  first = quarter_at(@start)
  List.filled_by(@minutes / 15, index => first + index)
}

// The store keeps a host's meetings apart by their quarters, which this shows to be enough.
pub proof fn overlapping_slots_share_a_quarter(a: Slot, b: Slot) {
  claim if a.start <= b.start < a.start + 1m * a.minutes { a.quarters().has(b.quarters()[0]) }

  offset = quarter_at(b.start) - quarter_at(a.start)
  if a.start <= b.start < a.start + 1m * a.minutes { prove a.quarters()[offset] == b.quarters()[0] }
}

test "a slot takes each quarter from its start up to its end" {
  expect Slot { start: start_of(4), minutes: 45 }.quarters() == [4, 5, 6]
  expect Slot { start: start_of(4), minutes: 45 }.end() == start_of(7)
}
