// Short ways to write times in tests. 2027-03-01 is a Monday.
import time
import ./slots { Minutes, Slot }

// Reads a UTC time in 2027, such as "03-01T10:00".
pub fn at(text: Str) -> Moment { time.parse("2027-{text}:00Z") else panic("that's a time") }

pub fn slot_at(text: Str, minutes: Minutes = 60) -> Slot { Slot { start: at(text), minutes } }
