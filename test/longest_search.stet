// Books a deputy on the built server, for owners who have no free time all year, and as many shifts
// and absences as are allowed. Those are the longest searches, and each has to fit in the CPU time
// of one change.
import exec
import json
import tasks
import time
import web
import ./largest { Saved, sending }

fn daily(start: Str, end: Str) -> Text {
  days = `["mon","tue","wed","thu","fri","sat","sun"]`
  "\{\"days\":{days},\"start\":\"{start}\",\"end\":\"{end}\"\}"
}

fn rep_with(shifts: [Text], deputy: Str) -> Text {
  "\{\"name\":\"Rep\",\"time_zone\":\"Europe/Berlin\",\"hours\":[{shifts.join(",")}],\"deputy\":{deputy}\}"
}

fn put_owner(api: web.Client, shifts: [Text]) {
  idle = List.filled(50 - shifts.size, daily("00:00", "00:01"))
  _ = api.request("/reps/ann", sending("PUT", rep_with(idle + shifts, `"bo"`)))
}

fn add_absence(api: web.Client, start: Moment, length: Duration) {
  away = json.object().put("start", start).put("end", start + length)
  _ = api.post_json<Saved>("/reps/ann/absences", away.finish())
}

fn book_deputy(api: web.Client, start: Moment, minutes: Int) {
  prospect = json.object().put("company", "Acme").put("location", "DE").put("employees", 9)
  meeting = json.object().object("prospect", prospect).put("contact", "Kim").put("host", "bo")
  booked =
    api.post_json<Saved>("/meetings", meeting.put("start", start).put("minutes", minutes).finish())
  _ = api.post_json<Saved>("/meetings/{booked.id}/cancel", `{}`)
}

fn main() {
  server = largest.start()
  api = largest.log_in()
  always = [daily("00:00", "00:00")]
  _ = api.request("/reps/bo", sending("PUT", rep_with(always, "null")))
  put_owner(api, always)
  _ = api.request("/territories", sending("PUT", largest.plan_for("ann")))
  start = time.date(Clock.now() + 48h).start_of_day()
  _ = tasks.map_index(
    999,
    max_tasks: 16,
    index => add_absence(api, start + 24h * 400 + 1h * index, 1h),
  )

  // First the hours are always just too short, even when the clocks go back.
  thirds = [daily("04:15", "12:00"), daily("12:15", "20:00"), daily("20:15", "01:45")]
  for shifts in [thirds[..], thirds[..1]] {
    put_owner(api, shifts)
    book_deputy(api, start, 480)
  }

  add_absence(api, start - 72h, 24h * 400)
  for shifts in [always[..], thirds[..], thirds[..0]] {
    put_owner(api, shifts)
    for minutes in [15, 240, 465, 480] { book_deputy(api, start, minutes) }
  }

  if exec.stop(server, :term, 10s) is not :exited(0) { panic("the server didn't stop cleanly") }
}
