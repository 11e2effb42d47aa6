// Fills the built server with as many upcoming meetings as it allows, all of the greatest length
// and with branches of one family. Then it hands them all over by a link, a plan, a deal and
// its passing, checks that they outlast a kill, and takes away their host's hours.
import exec
import json { Json }
import settings
import tasks
import time
import web

const meeting_count = 10_000

pub const tireless: Text =
  `{"name":"Rep","time_zone":"Europe/Berlin","hours":[{"start":"00:00","end":"00:00",`
    + `"days":["mon","tue","wed","thu","fri","sat","sun"]}]}`

data Session is Json { token: Text }
pub data Saved is Json { id: Text }
data Slot { start: Moment }
data Assignment { host: Text }
data Effect { slot: Slot, after: Assignment }

data Report is Json {
  fingerprint: Text,
  stay: List<Effect>,
  move: List<Effect>,
  needs_rescheduling: List<Effect>,
}

data Listing is Json { items: List<Saved> }

// Starts the server, and waits until it says that it's ready.
pub fn start() -> exec.Child {
  program = settings.program("PROGRAM") else panic("PROGRAM isn't set")
  options = exec.Start {
    output: :pipe,
    overrides: exec.any_environment(),
    env: [
      exec.Variable { name: "ADMIN_NAME", value: "boss" },
      exec.Variable { name: "ADMIN_PASSWORD", value: "a long password" },
    ],
  }

  :started(server) = exec.start(program, options) else panic("the server didn't start")
  if Exec.stream(server, :output)?.next() is none { panic("the server didn't start") }
  server
}

pub fn log_in() -> web.Client {
  url = settings.url("URL") else panic("URL isn't set")
  var api = web.Client { site: web.site(url) }
  session = api.post_json<Session>("/login", `{"name":"boss","password":"a long password"}`)
  api.auth = web.bearer_from_secret(copy session.token, url)
  api
}

pub fn sending(method: Str, body: Str) -> web.Request {
  web.Request { method, body: :bytes("application/json", body) }
}

pub fn plan_for(rep: Str) -> Text {
  json.object().put("territories", List<Text>()).put("fallback", rep).finish()
}

fn preview(api: web.Client, rep: Str) -> Report {
  api.request("/territories/preview", sending("POST", plan_for(rep))).parse_json<Report>()
}

fn book_all(api: web.Client, head: Str, branch_count: Int, starts: [Moment]) {
  _ = tasks.map_index(starts.size, max_tasks: 16, index => {
    branch = json.object()
      .put("company", "Acme {index % branch_count}")
      .put("location", "FR")
      .put("employees", 9)
      .put("parent", head)
    meeting =
      json.object().object("prospect", branch).put("contact", "k".repeat(200)).put("host", "ann")
    body =
      meeting.put("from", starts[index]).put("start", starts[index]).put("minutes", 480).finish()
    api.post_json<Saved>("/meetings", body)
  })
}

fn check_hosted(effects: [Effect], host: Str, starts: [Moment]) {
  if effects.map(it => it.slot.start).sorted() != starts {
    panic("the promised times weren't all kept")
  }

  if effects.any(it => it.after.host != host) { panic("a meeting has the wrong host") }
}

fn check_none(api: web.Client, status: Str) {
  listing = api.get("/meetings?status={status}").parse_json<Listing>()
  if not listing.items.is_empty() { panic("a meeting has the wrong status") }
}

// Links the family to a parent that's Cy's, as previewed, and then splits it off again.
fn link_and_split(api: web.Client, head: Str, starts: [Moment]) {
  parent = api.post_json<Saved>("/companies", `{"name":"Holding","location":"DE","employees":9}`).id
  deal = json.object().put("company", parent).put("title", "Pilot").put("rep", "cy")
  _ = api.post_json<Saved>("/deals", deal.finish())
  for (body, host) in [
    (json.object().put("parent", parent).finish(), "cy"),
    (Text(`{"parent":null}`), "ann"),
  ] {
    shown = api.post_json<Report>("/companies/{head}/preview", body)
    check_hosted(shown.move, host, starts)
    _ = api.request("/companies/{head}?fingerprint={shown.fingerprint}", sending("PATCH", body))
  }
}

fn main() { run(branch_count: 100) }

pub fn run(branch_count: Int) {
  var server = start()
  api = log_in()

  for rep in ["ann", "bo", "cy"] { _ = api.request("/reps/{rep}", sending("PUT", tireless)) }
  _ = api.request("/territories", sending("PUT", plan_for("ann")))
  head = api.post_json<Saved>("/companies", `{"name":"Acme","location":"DE","employees":9}`).id
  first = time.date(Clock.now() + 48h).start_of_day()
  starts = List.filled_by(meeting_count, index => first + 8h * index)
  book_all(api, head, branch_count, starts)
  link_and_split(api, head, starts)

  shown = preview(api, "bo")
  check_hosted(shown.move, "bo", starts)
  _ = api.request("/territories?fingerprint={shown.fingerprint}", sending("PUT", plan_for("bo")))
  deal = json.object().put("company", head).put("title", "Renewal").put("rep", "ann")
  deal_id = api.post_json<Saved>("/deals", deal.finish()).id
  check_hosted(preview(api, "bo").stay, "ann", starts)
  _ = api.post_json<Saved>("/deals/{deal_id}/pass", `{"rep":"cy"}`)

  _ = exec.stop(server, :kill, 0s)
  server = start()
  _ = api.get("/healthz")  // A read may be retried, which drops the old connections.
  check_hosted(preview(api, "ann").stay, "cy", starts)

  // Each of these filters has to work out every meeting's status.
  check_none(api, "needs_rescheduling")
  _ = api.request("/reps/cy", sending("PUT", `{"name":"Rep","time_zone":"UTC","hours":[]}`))
  check_none(api, "booked")
  check_hosted(preview(api, "ann").needs_rescheduling, "cy", starts)
  if exec.stop(server, :term, 10s) is not :exited(0) { panic("the server didn't stop cleanly") }
}
