// The sales representatives, and their calendars.
import json { Json }
import tzdata
import zone { Zone }
import server/store
import ./calendar { Calendar, Shift }
import ./meetings
import ./names { Name }
import ./state { State }

// Managers choose these, so that a territory plan is easy to read.
pub type RepId = Text
  where 1 <= it.size <= 64 and it.bytes.all(byte => byte is 'a'..='z' | '0'..='9' | '-'),
    "must be 1 to 64 of a-z, 0-9 and -"

pub type ZoneName = Text
  where tzdata.load(it) is not none, "must be a time zone, such as Europe/Berlin"

// These are parsed at build time, since a list of meetings needs a zone for each one's status.
pub const zones: Map<Text, Zone> =
  Map.of(tzdata.names(), name => (name, tzdata.load(name) else panic("that's a known zone")))

pub type Hours = List<Shift> where it.size <= 50
pub type WaitDays = Int where 0 <= it <= 365

pub data Rep is Json {
  name: Name,
  time_zone: ZoneName,
  hours: Hours,
  deputy: RepId? = none,
  max_wait_days: WaitDays = 7,
}

pub type Reps = store.Table<Text, Rep>

pub fn stored(reps: Reps, id: Str) -> Rep {
  claim reps.row(id) == some(result)

  reps.get(id) else panic("representatives are never removed")
}

// Returns how long a customer may wait for this representative before their deputy is offered.
pub fn Rep.max_wait(self) -> Duration { 24h * @max_wait_days }

// Returns their working hours, without any absences or meetings.
pub fn Rep.empty_calendar(self) -> Calendar {
  Calendar { zone: zones.get(@time_zone) else panic("a ZoneName is a known zone"), hours: @hours }
}

// Returns a calendar that's right for slots that lie between `from` and `until`.
pub fn calendar_of(state: State, id: Str, from: Moment, until: Moment) -> Calendar {
  Calendar {
    ..stored(state.reps, id).empty_calendar(),
    absences: state.absences.all().under(id).values().filter(absence => absence.end > from),
    booked: meetings.booked_quarters(state.meetings, id, from, until),
  }
}

test "every time zone is the one that its name stands for" {
  noon = Moment.from_seconds(1_800_014_400)
  for name in tzdata.names() {
    rep = Rep { name: "Ann", time_zone: name, hours: [] }
    expect rep.empty_calendar().zone.to_local(noon) == tzdata.load(name)?.to_local(noon)
  }
}
