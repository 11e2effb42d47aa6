// Fills the built server with as many upcoming meetings as it allows, all of the greatest length
// and with branches of one family. Then it hands them all over by a link, a plan, a deal and
// its passing, checks that they outlast a kill, and takes away their host's hours.
import json { Json }
import tasks
import web
import ./harness { Listing, Saved, book, booking, plan_for, prospect, put, sending }

const meeting_count = 10_000

data Slot { start: Moment }
data Assignment { host: Text }
data Effect { slot: Slot, after: Assignment }

data Report is Json {
  fingerprint: Text,
  stay: List<Effect>,
  move: List<Effect>,
  needs_rescheduling: List<Effect>,
}

fn preview(api: web.Client, rep: Str) -> Report {
  api.request("/territories/preview", sending("POST", plan_for(rep))).parse_json<Report>()
}

fn book_all(api: web.Client, head: Str, branch_count: Int, starts: [Moment]) {
  _ = tasks.map_index(starts.size, max_tasks: 16, index => {
    branch = prospect("Acme {index % branch_count}", "FR").put("parent", head)
    meeting = booking(branch, "ann", starts[index], contact: "k".repeat(200))
    book(api, meeting.put("from", starts[index]).put("minutes", 480))
  })
}

fn check_hosted(effects: [Effect], host: Str, starts: [Moment]) {
  if effects.map(it => it.slot.start).sorted() != starts {
    panic("the promised times weren't all kept")
  }

  if effects.any(it => it.after.host != host) { panic("a meeting has the wrong host") }
}

fn check_none(api: web.Client, status: Str) {
  listing = api.get("/meetings?status={status}").parse_json<Listing>()
  if not listing.items.is_empty() { panic("a meeting has the wrong status") }
}

// Links the family to a parent that's Cy's, as previewed, and then splits it off again.
fn link_and_split(api: web.Client, head: Str, starts: [Moment]) {
  parent = api.post_json<Saved>("/companies", `{"name":"Holding","location":"DE","employees":9}`).id
  deal = json.object().put("company", parent).put("title", "Pilot").put("rep", "cy")
  _ = api.post_json<Saved>("/deals", deal.finish())
  for (body, host) in [
    (json.object().put("parent", parent).finish(), "cy"),
    (Text(`{"parent":null}`), "ann"),
  ] {
    shown = api.post_json<Report>("/companies/{head}/preview", body)
    check_hosted(shown.move, host, starts)
    _ = api.request("/companies/{head}?fingerprint={shown.fingerprint}", sending("PATCH", body))
  }
}

fn main() { run(branch_count: 100) }

pub fn run(branch_count: Int) {
  var server = harness.start()
  api = harness.log_in()

  for rep in ["ann", "bo", "cy"] { put(api, "/reps/{rep}", harness.tireless_rep) }
  put(api, "/territories", plan_for("ann"))
  head = api.post_json<Saved>("/companies", `{"name":"Acme","location":"DE","employees":9}`).id
  first = harness.first_start()
  starts = List.filled_by(meeting_count, index => first + 8h * index)
  book_all(api, head, branch_count, starts)
  link_and_split(api, head, starts)

  shown = preview(api, "bo")
  check_hosted(shown.move, "bo", starts)
  put(api, "/territories?fingerprint={shown.fingerprint}", plan_for("bo"))
  deal = json.object().put("company", head).put("title", "Renewal").put("rep", "ann")
  deal_id = api.post_json<Saved>("/deals", deal.finish()).id
  check_hosted(preview(api, "bo").stay, "ann", starts)
  _ = api.post_json<Saved>("/deals/{deal_id}/pass", `{"rep":"cy"}`)

  harness.kill_and_restart(edit server, api)
  check_hosted(preview(api, "ann").stay, "cy", starts)

  // Each of these filters has to work out every meeting's status.
  check_none(api, "needs_rescheduling")
  put(api, "/reps/cy", harness.idle_rep)
  check_none(api, "booked")
  check_hosted(preview(api, "ann").needs_rescheduling, "cy", starts)
  harness.stop(server)
}
