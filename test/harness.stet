// What the scripts share: running the built server, and the requests that set it up.
import exec
import json { Json }
import settings
import time
import web

// Starts the server, and waits until it says that it's ready.
pub fn start() -> exec.Child {
  program = settings.program("PROGRAM") else panic("PROGRAM isn't set")
  options = exec.Start {
    output: :pipe,
    overrides: exec.any_environment(),
    env: [
      exec.Variable { name: "ADMIN_NAME", value: "boss" },
      exec.Variable { name: "ADMIN_PASSWORD", value: "a long password" },
    ],
  }

  :started(server) = exec.start(program, options) else panic("the server didn't start")
  if Exec.stream(server, :output)?.next() is none { panic("the server didn't start") }
  server
}

pub fn kill_and_restart(edit server: exec.Child, api: web.Client) {
  _ = exec.stop(server, :kill, 0s)
  server = start()
  _ = api.get("/healthz")  // A read may be retried, which drops the old connections.
}

pub fn stop(server: exec.Child) {
  if exec.stop(server, :term, 10s) is not :exited(0) { panic("the server didn't stop cleanly") }
}

data Session is Json { token: Text }

pub fn log_in() -> web.Client {
  url = settings.url("URL") else panic("URL isn't set")
  var api = web.Client { site: web.site(url) }
  session = api.post_json<Session>("/login", `{"name":"boss","password":"a long password"}`)
  api.auth = web.bearer_from_secret(copy session.token, url)
  api
}

pub data Saved is Json { id: Text }
pub data Listing is Json { items: List<Saved> }

pub fn sending(method: Str, body: Str) -> web.Request {
  web.Request { method, body: :bytes("application/json", body) }
}

// A PUT that always has the same idempotency key, and has room for the largest report in reply.
pub fn keyed_put(body: Str) -> web.Request {
  web.Request { ..sending("PUT", body), headers: [("idempotency-key", "k")], max_body: 64 << 20 }
}

pub fn put(api: web.Client, path: Url, body: Str) { _ = api.request(path, sending("PUT", body)) }

pub fn check_conflict(api: web.Client, path: Url, request: web.Request, code: Str) {
  :response(reply) = api.send(path, request) else panic("there's no reply")
  if reply.status != 409 or not reply.text().contains(json.quote(code)) {
    panic("the request didn't get the refusal that it should")
  }
}

pub const tireless_rep: Text =
  `{"name":"Rep","time_zone":"Europe/Berlin","hours":[{"start":"00:00","end":"00:00",`
    + `"days":["mon","tue","wed","thu","fri","sat","sun"]}]}`

pub const idle_rep = `{"name":"Rep","time_zone":"UTC","hours":[]}`

// Returns a plan that gives every account to one representative.
pub fn plan_for(rep: Str) -> Text {
  json.object().put("territories", List<Text>()).put("fallback", rep).finish()
}

// Returns a midnight that's at least a day away, so that no meeting starts while a script runs.
pub fn first_start() -> Moment { time.date(Clock.now() + 48h).start_of_day() }

pub fn prospect(company: Str, location: Str) -> json.Writer {
  json.object().put("company", company).put("location", location).put("employees", 9)
}

pub fn booking(about: json.Writer, host: Str, at: Moment, contact: Str = "Kim") -> json.Writer {
  json.object().object("prospect", about).put("contact", contact).put("host", host).put("start", at)
}

// Returns the new meeting's id.
pub fn book(api: web.Client, take body: json.Writer) -> Text {
  api.post_json<Saved>("/meetings", body.finish()).id
}
