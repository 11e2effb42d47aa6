// Books a deputy on the built server, for owners who have no free time all year, and as many shifts
// and absences as are allowed. Those are the longest searches, and each has to fit in the CPU time
// of one change.
import json
import tasks
import web
import ./harness { Saved, book, booking, prospect, put }

fn daily(start: Str, end: Str) -> Text {
  days = `["mon","tue","wed","thu","fri","sat","sun"]`
  "\{\"days\":{days},\"start\":\"{start}\",\"end\":\"{end}\"\}"
}

fn rep_with(shifts: [Text], deputy: Str) -> Text {
  "\{\"name\":\"Rep\",\"time_zone\":\"Europe/Berlin\",\"hours\":[{shifts.join(",")}],\"deputy\":{deputy}\}"
}

fn put_owner(api: web.Client, shifts: [Text]) {
  idle = List.filled(50 - shifts.size, daily("00:00", "00:01"))
  put(api, "/reps/ann", rep_with(idle + shifts, `"bo"`))
}

fn add_absence(api: web.Client, start: Moment, length: Duration) {
  away = json.object().put("start", start).put("end", start + length)
  _ = api.post_json<Saved>("/reps/ann/absences", away.finish())
}

fn book_deputy(api: web.Client, start: Moment, minutes: Int) {
  id = book(api, booking(prospect("Acme", "DE"), "bo", start).put("minutes", minutes))
  _ = api.post_json<Saved>("/meetings/{id}/cancel", `{}`)
}

fn main() {
  server = harness.start()
  api = harness.log_in()
  always = [daily("00:00", "00:00")]
  put(api, "/reps/bo", rep_with(always, "null"))
  put_owner(api, always)
  put(api, "/territories", harness.plan_for("ann"))
  start = harness.first_start()
  _ = tasks.map_index(
    999,
    max_tasks: 16,
    index => add_absence(api, start + 24h * 400 + 1h * index, 1h),
  )

  // First the hours are always just too short, even when the clocks go back.
  thirds = [daily("04:15", "12:00"), daily("12:15", "20:00"), daily("20:15", "01:45")]
  for shifts in [thirds[..], thirds[..1]] {
    put_owner(api, shifts)
    book_deputy(api, start, 480)
  }

  add_absence(api, start - 72h, 24h * 400)
  for shifts in [always[..], thirds[..], thirds[..0]] {
    put_owner(api, shifts)
    for minutes in [15, 240, 465, 480] { book_deputy(api, start, minutes) }
  }

  harness.stop(server)
}
