// Repeats a change of plan that moves 3,000 meetings on the built server, before and after a
// restart.
import exec
import json { Json }
import tasks
import time
import web
import ./largest { Saved, plan_for, sending }

data Report is Json { move: List<json.RawJson> }
data Listing is Json { items: List<Saved> }

pub fn keyed(plan: Str) -> web.Request {
  web.Request { ..sending("PUT", plan), headers: [("idempotency-key", "k")], max_body: 64 << 20 }
}

fn main() {
  var server = largest.start()
  api = largest.log_in()
  for rep in ["ann", "bo", "cy"] {
    _ = api.request("/reps/{rep}", sending("PUT", largest.tireless))
  }

  _ = api.request("/territories", sending("PUT", plan_for("ann")))
  first = time.date(Clock.now() + 48h).start_of_day()
  _ = tasks.map_index(3_000, max_tasks: 16, index => {
    acme = json.object().put("company", "Acme").put("location", "DE").put("employees", 9)
    meeting = json.object().object("prospect", acme).put("contact", "Kim").put("host", "ann")
    api.post_json<Saved>("/meetings", meeting.put("start", first + 30m * index).finish())
  })

  change = plan_for("bo")
  report = api.request("/territories", keyed(change))
  if report.parse_json<Report>().move.size != 3_000 { panic("not every meeting moved") }
  if api.request("/territories", keyed(change)).body != report.body { panic("the report differs") }

  _ = api.request("/territories", sending("PUT", plan_for("ann")))
  _ = exec.stop(server, :kill, 0s)
  server = largest.start()
  _ = api.get("/healthz")  // A read may be retried, which drops the old connections.
  if api.request("/territories", keyed(change)).body != report.body { panic("the report is lost") }
  if api.get("/territories").text() != plan_for("ann")
      or not api.get_json<Listing>("/meetings?owner=bo").items.is_empty() {
    panic("the change was made again")
  }

  :response(reused) = api.send("/territories", keyed(plan_for("cy"))) else panic("there's no reply")
  if reused.status != 409 or not reused.text().contains(`"key_reused"`) {
    panic("a key was reused")
  }

  if exec.stop(server, :term, 10s) is not :exited(0) { panic("the server didn't stop cleanly") }
}
