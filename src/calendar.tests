import tzdata
import ./samples { at, slot_at }

fn working(zone_name: Str, hours: Str) -> Calendar {
  Calendar {
    zone: tzdata.load(zone_name) else panic("that's a zone"),
    hours: json.decode<List<Shift>>(hours),
  }
}

const monday_mornings = `[{"days":["mon"],"start":"09:00","end":"12:00"}]`

test "a meeting has to fit in the local working hours" {
  berlin = working("Europe/Berlin", monday_mornings)
  expect berlin.is_free(slot_at(each("03-01T08:00", "03-01T10:00")))
  expect not berlin.is_free(slot_at(each("03-01T07:45", "03-01T10:15", "03-02T08:00")))
}

test "hours follow summer time and odd offsets" {
  expect working("Europe/Berlin", monday_mornings).free_slots(at("03-23T00:00"), 60, 1)
    == [slot_at("03-29T07:00")]
  expect working("Asia/Kathmandu", monday_mornings).free_slots(at("03-01T00:00"), 60, 1)
    == [slot_at("03-01T03:15")]
}

test "a night shift runs into the next day, and joins a shift that follows it" {
  nights = working(
    "UTC",
    `[{"days":["sun"],"start":"22:00","end":"02:00"},{"days":["mon"],"start":"02:00","end":"03:00"}]`,
  )
  expect nights.is_free(slot_at("03-07T22:00", 300))
  expect not nights.is_free(slot_at("03-07T22:00", 315))
  expect not nights.is_free(slot_at("03-07T00:00"))
}

test "free time may touch an absence or a meeting, but not overlap it" {
  var calendar = working("UTC", monday_mornings)
  calendar.absences.push(Absence { start: at("02-20T00:00"), end: at("03-01T09:30") })
  calendar.booked.extend(slot_at("03-01T10:45").quarters())
  expect calendar.free_slots(at("03-01T00:00"), 60, 3)
    == [slot_at("03-01T09:30"), slot_at("03-01T09:45"), slot_at("03-08T09:00")]
}

test "a search starts at the next quarter, and ends if there are no hours" {
  calendar = working("UTC", monday_mornings)
  expect calendar.free_slots(at("03-01T09:15"), 60, 1) == [slot_at("03-01T09:15")]
  expect calendar.free_slots(at("03-01T09:16"), 60, 1) == [slot_at("03-01T09:30")]
  expect working("UTC", "[]").free_slots(at("03-01T00:00"), 60, 1).is_empty()
}

test "a shift is an hour shorter or longer on the night that the clocks change" {
  berlin = working("Europe/Berlin", `[{"days":["sun"],"start":"01:00","end":"04:00"}]`)
  expect berlin.free_slots(at("03-27T00:00"), 120, 2)
    == [slot_at("03-28T00:00", 120), slot_at("04-03T23:00", 120)]
  expect berlin.free_slots(at("03-01T00:00"), 240, 2) == [slot_at("10-30T23:00", 240)]
}

test "a quarter of an hour counts only if one shift covers all of it" {
  calendar = working(
    "UTC",
    `[{"days":["mon"],"start":"09:01","end":"09:40"},{"days":["mon"],"start":"09:40","end":"10:14"}]`,
  )
  expect calendar.free_slots(at("03-01T00:00"), 15, 3).map(it => it.start)
    == [at("03-01T09:15"), at("03-01T09:45"), at("03-08T09:15")]
}
