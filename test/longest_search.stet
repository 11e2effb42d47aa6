// Books a deputy on the built server, for an owner who has as many shifts as are allowed and no
// free time all year. That's the longest search, and it has to fit in the CPU time of one change.
import exec
import json
import time
import ./largest { Saved, sending }

fn daily(start: Str, end: Str) -> Text {
  days = `["mon","tue","wed","thu","fri","sat","sun"]`
  "\{\"days\":{days},\"start\":\"{start}\",\"end\":\"{end}\"\}"
}

fn rep_with(shifts: [Text], deputy: Str) -> Text {
  "\{\"name\":\"Rep\",\"time_zone\":\"Europe/Berlin\",\"hours\":[{shifts.join(",")}],\"deputy\":{deputy}\}"
}

fn main() {
  server = largest.start()
  api = largest.log_in()
  always = daily("00:00", "00:00")
  _ = api.request("/reps/bo", sending("PUT", rep_with([always], "null")))
  _ = api.request(
    "/reps/ann",
    sending("PUT", rep_with(List.filled(49, daily("00:00", "00:15")) + [always], `"bo"`)),
  )

  _ = api.request("/territories", sending("PUT", largest.plan_for("ann")))
  start = time.date(Clock.now() + 48h).start_of_day()
  away = json.object().put("start", start - 72h).put("end", start + 24h * 400)
  _ = api.post_json<Saved>("/reps/ann/absences", away.finish())

  prospect = json.object().put("company", "Acme").put("location", "DE").put("employees", 9)
  meeting = json.object().object("prospect", prospect).put("contact", "Kim").put("host", "bo")
  _ = api.post_json<Saved>("/meetings", meeting.put("start", start).put("minutes", 480).finish())
  if exec.stop(server, :term, 10s) is not :exited(0) { panic("the server didn't stop cleanly") }
}
