// Repeats the change of plan that has the largest report, on the built server. It has as many
// meetings as the server allows, the longest ids, and names that take the most room in JSON.
import json { Json }
import tasks
import ./harness { Saved, book, booking, keyed_put, prospect, put }

const meeting_count = 10_000

data Report is Json { needs_rescheduling: List<json.RawJson> }

fn long_named_plan(rep: Str, letter: Str) -> Text {
  territory = json.object().put("name", letter.repeat(200)).put("rep", rep).finish()
  `{"territories":[ONE],"fallback":"REP"}`.replace("ONE", territory).replace("REP", rep)
}

fn main() { run(reschedulings: 0) }

pub fn run(reschedulings: Int) {
  var server = harness.start()
  api = harness.log_in()
  (ann, bo) = ("a".repeat(64), "b".repeat(64))
  put(api, "/reps/{ann}", harness.tireless_rep)
  put(api, "/reps/{bo}", harness.idle_rep)
  put(api, "/territories", long_named_plan(ann, "\u{1}"))
  head = api.post_json<Saved>("/companies", `{"name":"Acme","location":"DE","employees":9}`).id
  first = harness.first_start()
  _ = tasks.map_index(meeting_count, max_tasks: 16, index => {
    start = first + 30m * index
    branch = prospect("Lyon", "FR").put("parent", head)
    meeting = booking(branch, ann, start, contact: "k".repeat(200))
    id = book(api, meeting.put("unrelated_to", List.filled(10, head)))
    for _ in 0..reschedulings {
      again = json.object().put("host", ann).put("start", start).finish()
      _ = api.post_json<Saved>("/meetings/{id}/reschedule", again)
    }
  })

  change = long_named_plan(bo, "\u{2}")
  report = api.request("/territories", keyed_put(change))
  if report.parse_json<Report>().needs_rescheduling.size != meeting_count {
    panic("not every meeting was reported")
  }

  harness.kill_and_restart(edit server, api)
  if api.request("/territories", keyed_put(change)).body != report.body {
    panic("the report is lost")
  }

  harness.stop(server)
}
