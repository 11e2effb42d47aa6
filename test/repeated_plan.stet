// Repeats a change of plan that moves 3,000 meetings on the built server, before and after a
// restart.
import json { Json }
import tasks
import ./harness { Listing, book, booking, keyed_put, plan_for, prospect, put }

data Report is Json { move: List<json.RawJson> }

fn main() {
  var server = harness.start()
  api = harness.log_in()
  for rep in ["ann", "bo", "cy"] { put(api, "/reps/{rep}", harness.tireless_rep) }

  put(api, "/territories", plan_for("ann"))
  first = harness.first_start()
  _ = tasks.map_index(3_000, max_tasks: 16, index => {
    book(api, booking(prospect("Acme", "DE"), "ann", first + 30m * index))
  })

  change = plan_for("bo")
  report = api.request("/territories", keyed_put(change))
  if report.parse_json<Report>().move.size != 3_000 { panic("not every meeting moved") }
  if api.request("/territories", keyed_put(change)).body != report.body {
    panic("the report differs")
  }

  put(api, "/territories", plan_for("ann"))
  harness.kill_and_restart(edit server, api)
  if api.request("/territories", keyed_put(change)).body != report.body {
    panic("the report is lost")
  }

  if api.get("/territories").text() != plan_for("ann")
      or not api.get_json<Listing>("/meetings?owner=bo").items.is_empty() {
    panic("the change was made again")
  }

  harness.check_conflict(api, "/territories", keyed_put(plan_for("cy")), "key_reused")
  harness.stop(server)
}
