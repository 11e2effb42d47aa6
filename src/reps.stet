// The sales representatives.
import json { Json }
import tzdata
import ./calendar { Calendar, Shift }
import ./names { Name }

// Managers choose these, so that a territory plan is easy to read.
pub type RepId = Text
  where 1 <= it.size <= 64 and it.bytes.all(byte => byte is 'a'..='z' | '0'..='9' | '-'),
    "must be 1 to 64 of a-z, 0-9 and -"

pub type ZoneName = Text
  where tzdata.load(it) is not none, "must be a time zone, such as Europe/Berlin"

pub type Hours = List<Shift> where it.size <= 50
pub type WaitDays = Int where 0 <= it <= 365

pub data Rep is Json {
  name: Name,
  time_zone: ZoneName,
  hours: Hours,
  deputy: RepId? = none,
  max_wait_days: WaitDays = 7,
}

// Returns how long a customer may wait for this representative before their deputy is offered.
pub fn Rep.max_wait(self) -> Duration { 24h * @max_wait_days }

// Returns their working hours, without any absences or meetings.
pub fn Rep.empty_calendar(self) -> Calendar {
  Calendar { zone: tzdata.load(@time_zone) else panic("a ZoneName is a known zone"), hours: @hours }
}
