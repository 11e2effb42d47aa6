// Compares offers and bookings with a plain search of the same rows. The proofs start from a
// calendar that's already loaded, and trust the time zones, so this is what covers those.
import sim
import time { TimeOfDay }
import ./booking { Choice }
import ./calendar { Absence, Shift, Weekday }
import ./companies { Company }
import ./meetings { Meeting }
import ./ownership { Ownership }
import ./samples { at }
import ./territories { Plan }

// Times here are minutes since this Thursday. Berlin's clocks go forward on the Sunday after.
fn moment(minute: Int) -> Moment { at("03-25T00:00") + 1m * minute }

const day = 24 * 60

table City  | zone: Str          | offset: Int {
  berlin    | "Europe/Berlin"    | 60
  kathmandu | "Asia/Kathmandu"   | 345
  honolulu  | "Pacific/Honolulu" | -600
}

data Period { start: Int, length: Int }

fn Period.overlaps(self, other: Period) -> Bool {
  max(@start, other.start) < min(@start + @length, other.start + other.length)
}

data Person {
  id: Text,
  city: City,
  shift: Period,
  day_off: Weekday,
  max_wait_days: Int,
  absences: List<Period>,
  meetings: List<Period> = [],
  canceled: List<Period> = [],
}

// Every shift has room for the longest meeting, so that everyone is free within two weeks.
fn random_person(id: Str) -> Person {
  var person = Person {
    id,
    city: City.all[Sim.below(3)],
    shift: Period { start: 15 * Sim.below(96), length: 15 * (32 + Sim.below(65)) },
    day_off: Weekday.all[Sim.below(7)],
    max_wait_days: Sim.below(3),
    absences: List.filled_by(Sim.below(4), _ => Period {
      start: Sim.below(4 * day),
      length: 1 + Sim.below(3 * day),
    }),
  }

  for _ in 0..Sim.below(20) {
    period = Period { start: 15 * Sim.below(5 * 96), length: 15 * (1 + Sim.below(32)) }
    if person.meetings.any(it => it.overlaps(period)) {
      person.canceled.push(period)
    } else {
      person.meetings.push(period)
    }
  }

  person
}

fn Person.is_working(self, minute: Int) -> Bool {
  summer_time = if @city is :berlin and minute >= 3 * day + 60 { 60 } else { 0 }
  since_shift = minute + @city.offset + summer_time - @shift.start
  weekday = Weekday.all[(3 + since_shift.floor_div(day)).floor_mod(7)]
  weekday != @day_off and since_shift.floor_mod(day) < @shift.length
}

fn Person.is_free(self, period: Period) -> Bool {
  for minute in period.start..period.start + period.length by 15 {
    if not @is_working(minute) { return false }
  }

  not (@absences + @meetings).any(it => it.overlaps(period))
}

// Searches two weeks, and then goes on until it has enough for the longest offer.
fn Person.free_starts(self, from: Int, length: Int) -> List<Int> {
  var found = List<Int>(), start = 0
  while start < 14 * day or found.size < 200 {
    if start >= from and @is_free(Period { start, length }) { found.push(start) }
    start += 15
  }

  found
}

fn Person.save(self, edit state: State, deputy: Str) {
  shift = Shift {
    days: Weekday.all.filter(it => it != @day_off),
    start: TimeOfDay.from_ms_since_midnight(@shift.start * 60_000),
    end: TimeOfDay.from_ms_since_midnight((@shift.start + @shift.length) % day * 60_000),
  }

  state.reps.put(@id, Rep {
    name: @id,
    time_zone: @city.zone,
    hours: [shift],
    deputy,
    max_wait_days: @max_wait_days,
  })

  for index, Period { start, length } in @absences {
    state.absences.put((@id, "{index}"), Absence {
      start: moment(start),
      end: moment(start + length),
    })
  }

  for index, Period { start, length } in @meetings + @canceled {
    state.meetings.put("{@id} {index}", Meeting {
      company: "acme",
      contact: "Kim",
      slot: Slot { start: moment(start), minutes: length },
      ownership: Ownership { owner: "ann", rule: :fallback },
      host: @id,
      host_role: if @id == "ann" { :owner } else { :deputy },
      booked_by: "sam",
      canceled_by: if index < @meetings.size { none } else { "sam" },
    })
  }
}

type Limit = Int where 1 <= it <= 200

test "offers and bookings agree with a plain search" (minutes: Minutes, limit: Limit) {
  // One id begins with the other, so their rows are neighbors.
  (owner, deputy) = (random_person("ann"), random_person("anna"))
  var state = State {}
  owner.save(edit state, deputy.id)
  deputy.save(edit state, owner.id)
  state.plans.put(1, Plan { territories: [], fallback: owner.id })
  state.companies.put("acme", Company { name: "Acme", location: "DE", employees: 9 })

  from = 5 * Sim.below(4 * day / 5)
  own = owner.free_starts(from, minutes)
  is_wait_too_long = own[0] - from > owner.max_wait_days * day
  covered = deputy.free_starts(from, minutes).filter(start => is_wait_too_long and start < own[0])
  (host, starts) = if covered.is_empty() { (owner.id, own) } else { (deputy.id, covered) }

  wish = Wish { from: moment(from), minutes }
  expect offer(state, owner.id, wish, limit) == Offer {
    host,
    is_deputy: host == deputy.id,
    times: starts.first_items(limit).map(start => Start(moment(start))),
    owner_next_free: moment(own[0]),
  }

  for start in [starts[0] - 15, starts[0], own[0] - 15, own[0], 15 * Sim.below(7 * 96)] {
    for (id, allowed) in [(owner.id, own), (deputy.id, covered)] {
      expect can_book(state, Choice { wish, host: id, start: moment(start) }) == allowed.has(start)
    }
  }
}

test "a meeting is booked just when its host is working and isn't away, whoever owns it" {
  hosts = [random_person("ann"), random_person("anna")]
  var state = State {}
  for host in hosts { host.save(edit state, "bo") }
  for host in hosts {
    for index, period in host.meetings {
      meeting = state.meetings.get("{host.id} {index}") else panic("that was saved")
      is_attended = Person { ..host, meetings: [] }.is_free(period)
      expect meeting.status(state, moment(-1)).name
        == if is_attended { "booked" } else { "needs_rescheduling" }
    }
  }
}

fn can_book(state: State, choice: Choice) -> Bool {
  _ = booking.new_meeting(state, "acme", "Kim", [], choice, "sam", moment(-1)) catch _ {
    return false
  }

  true
}

test "a calendar has the meetings at both ends of the year that's searched" {
  (from, last) = (15 * 31, 15 * 30 + 366 * day)
  ann = Person {
    id: "ann",
    city: :berlin,
    shift: Period { start: 0, length: day },
    day_off: :sun,
    max_wait_days: 7,
    absences: [],
    meetings: [Period { start: 0, length: 480 }, Period { start: last + 465, length: 15 }],
  }

  var state = State {}
  ann.save(edit state, "anna")
  booked = calendar_for(state, "ann", Wish { from: moment(from), minutes: 480 }).booked
  expect booked.has(slots.quarter_at(moment(each(from, last + 465))))
}
