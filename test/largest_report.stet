// Repeats the change of plan that has the largest report, on the built server. It has as many
// meetings as the server allows, the longest ids, and names that take the most room in JSON.
import exec
import json { Json }
import tasks
import time
import ./largest { Saved, sending }
import ./repeated_plan { keyed }

const meeting_count = 10_000

data Report is Json { needs_rescheduling: List<json.RawJson> }

fn plan_for(rep: Str, letter: Str) -> Text {
  territory = json.object().put("name", letter.repeat(200)).put("rep", rep).finish()
  `{"territories":[ONE],"fallback":"REP"}`.replace("ONE", territory).replace("REP", rep)
}

fn main() { run(reschedulings: 0) }

pub fn run(reschedulings: Int) {
  var server = largest.start()
  api = largest.log_in()
  (ann, bo) = ("a".repeat(64), "b".repeat(64))
  _ = api.request("/reps/{ann}", sending("PUT", largest.tireless))
  _ = api.request("/reps/{bo}", sending("PUT", `{"name":"Rep","time_zone":"UTC","hours":[]}`))
  _ = api.request("/territories", sending("PUT", plan_for(ann, "\u{1}")))
  head = api.post_json<Saved>("/companies", `{"name":"Acme","location":"DE","employees":9}`).id
  first = time.date(Clock.now() + 48h).start_of_day()
  _ = tasks.map_index(meeting_count, max_tasks: 16, index => {
    branch = json.object().put("company", "Lyon").put("location", "FR").put("employees", 9)
    meeting = json
      .object()
      .object("prospect", branch.put("parent", head))
      .put("contact", "k".repeat(200))
      .put("unrelated_to", List.filled(10, head))
    start = first + 30m * index
    id = api.post_json<Saved>("/meetings", meeting.put("host", ann).put("start", start).finish()).id
    for _ in 0..reschedulings {
      again = json.object().put("host", ann).put("start", start).finish()
      _ = api.post_json<Saved>("/meetings/{id}/reschedule", again)
    }
  })

  change = plan_for(bo, "\u{2}")
  report = api.request("/territories", keyed(change))
  if report.parse_json<Report>().needs_rescheduling.size != meeting_count {
    panic("not every meeting was reported")
  }

  _ = exec.stop(server, :kill, 0s)
  server = largest.start()
  _ = api.get("/healthz")  // A read may be retried, which drops the old connections.
  if api.request("/territories", keyed(change)).body != report.body { panic("the report is lost") }
  if exec.stop(server, :term, 10s) is not :exited(0) { panic("the server didn't stop cleanly") }
}
