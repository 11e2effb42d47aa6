// Helpers for tests that run the real server on a simulated network, disk and clock. A scene starts
// on Monday 2027-03-01, just after 09:00 UTC.
import json
import time
import server/scenarios { Reply, TestClient, anonymous, as_user }
import ./calendar { Shift }
import ./companies { Company }
import ./domains { Domain }
import ./main
import ./prospects { Prospect }
import ./samples { at }
import ./territories { Plan, Territory }

pub fn with_server(scene: fn()) {
  scenarios.run(main.main, settings: ["ADMIN_NAME=boss", "ADMIN_PASSWORD=boss password"], scene)
}

pub fn log_in(name: Str) -> TestClient {
  as_user(name)
    .with_login(anonymous().post("/login", "name={name}&password={name}+password", :form))
}

pub fn add_user(staff: TestClient, name: Str, role: Str) -> Reply {
  user = json.object().put("name", name).put("password", "{name} password").put("role", role)
  staff.post("/users", user.finish())
}

pub const office_hours = `[{"days":["mon","tue","wed","thu","fri"],"start":"09:00","end":"17:00"}]`

pub fn put_rep(
  manager: TestClient,
  id: Str,
  time_zone: Str = "UTC",
  deputy: Text? = none,
  max_wait_days: Int? = none,
  hours: Str = office_hours,
) -> Reply {
  shifts = json.try_decode<List<Shift>>(hours) else panic("those are hours")
  var rep =
    json.object().put("name", id.upper_ascii()).put("time_zone", time_zone).put("hours", shifts)
  if max_wait_days is some(days) { rep = rep.put("max_wait_days", days) }
  manager.put("/reps/{id}", rep.put("deputy", deputy).finish())
}

pub fn add_absence(user: TestClient, rep: Str, start: Str, end: Str) -> Reply {
  user.post(
    "/reps/{rep}/absences",
    json.object().put("start", at(start)).put("end", at(end)).finish(),
  )
}

// Returns the new company's id.
pub fn add_company(manager: TestClient, name: Str, location: Str, parent: Text? = none) -> Text {
  manager.post("/companies", json.encode(Company { name, location, employees: 100, parent }))
    .text_at("id")
}

pub fn set_parent(manager: TestClient, company: Str, parent: Str) -> Reply {
  manager.patch("/companies/{company}", json.object().put("parent", parent).finish())
}

pub fn set_domains(manager: TestClient, company: Str, domains: [Text]) -> Reply {
  manager.patch("/companies/{company}", json.object().put("domains", copy domains).finish())
}

pub fn owner_of(user: TestClient, company: Str) -> Text {
  user.get("/companies/{company}").text_at("ownership.owner")
}

pub fn plan_json(germany: Str, france: Str, fallback: Str = "cy") -> Text {
  json.encode(Plan {
    territories: [
      Territory { name: "Germany", rep: germany, locations: ["DE"] },
      Territory { name: "France", rep: france, locations: ["FR"] },
    ],
    fallback,
  })
}

// Gives Germany to Ann, France to Bo and the rest to Cy. Returns the admin and an assistant.
pub fn open_office() -> (TestClient, TestClient) {
  boss = log_in("boss")
  for rep in ["ann", "bo", "cy"] { expect put_rep(boss, rep).status() == 200 }
  expect boss.put("/territories", plan_json("ann", "bo")).status() == 200
  expect add_user(boss, "sam", "assistant").status() == 201
  (boss, log_in("sam"))
}

// The same, but Cy is Ann's deputy, and Di has the rest.
pub fn open_larger_office() -> (TestClient, TestClient) {
  (boss, sam) = open_office()
  expect put_rep(boss, "di").status() == 200 and put_rep(boss, "ann", deputy: "cy").status() == 200
  expect boss.put("/territories", plan_json("ann", "bo", fallback: "di")).status() == 200
  (boss, sam)
}

// Makes Cy Ann's deputy, and sends her away for long enough that he's offered in her place.
pub fn let_cy_cover(manager: TestClient, until: Str = "04-01T00:00") {
  expect put_rep(manager, "ann", deputy: "cy").status() == 200
  expect add_absence(manager, "ann", "03-01T00:00", until).status() == 201
}

pub fn open_deal(
  manager: TestClient,
  company: Str,
  rep: Text? = none,
  title: Str = "Renewal",
) -> Reply {
  manager.post(
    "/deals",
    json.object().put("company", company).put("title", title).put("rep", rep).finish(),
  )
}

pub fn pass_deal(manager: TestClient, id: Str, rep: Str) -> Reply {
  manager.post("/deals/{id}/pass", json.object().put("rep", rep).finish())
}

pub fn close_deal(manager: TestClient, id: Str) -> Reply { manager.post("/deals/{id}/close", "") }

pub fn prospect(
  company: Str,
  location: Str,
  parent: Text? = none,
  domain: Text? = none,
) -> Prospect {
  read = domain.map(it => Domain.read(it) else panic("that's a domain"))
  Prospect { company, location, employees: 100, parent, domain: read }
}

pub fn ask(user: TestClient, about: Prospect, from: Moment? = none) -> Reply {
  user.post("/offers", json.object().put("prospect", about).put("from", from).finish())
}

pub fn time_at(reply: Reply, path: Str) -> Moment {
  time.parse(reply.text_at(path)) else panic("that's a time")
}

// Returns the id of each item in a list.
pub fn ids_at(reply: Reply, path: Str) -> List<Text> {
  List.filled_by(reply.int_at("{path}.size"), index => reply.text_at("{path}.{index}.id"))
}

pub fn booking_body(about: Prospect, host: Str, start: Str, contact: Str = "Kim") -> json.Writer {
  meeting = json.object().put("prospect", about).put("contact", contact)
  meeting.put("host", host).put("start", at(start))
}

pub fn book_at(
  user: TestClient,
  about: Prospect,
  host: Str,
  start: Str,
  unrelated_to: [Text] = [],
) -> Reply {
  var meeting = booking_body(about, host, start)
  if not unrelated_to.is_empty() { meeting = meeting.put("unrelated_to", copy unrelated_to) }
  user.post("/meetings", meeting.finish())
}

pub fn reschedule_to(user: TestClient, id: Str, host: Str, start: Str) -> Reply {
  user.post(
    "/meetings/{id}/reschedule",
    json.object().put("host", host).put("start", at(start)).finish(),
  )
}

// Returns the lists that a refusal or a preview has to leave as they are.
pub fn snapshot(user: TestClient) -> List<Text> {
  paths = ["/companies", "/deals", "/meetings?from=2027-01-01T00:00:00Z", "/clashes"]
  paths.map(path => user.get(path).body)
}

// Returns a meeting's owner, host, host's role and status.
pub fn summary(user: TestClient, id: Str) -> Text {
  meeting = user.get("/meetings/{id}")
  ["ownership.owner", "host", "host_role", "status"].map(path => meeting.text_at(path)).join(" ")
}

// Returns a line for each clash, such as "Acme (ann): Acme Lyon (bo), Acme Tokyo (cy)".
pub fn clashes(user: TestClient) -> List<Text> {
  reply = user.get("/clashes")
  List.filled_by(reply.int_at("items.size"), index => {
    item = "items.{index}"
    rivals = List.filled_by(
      reply.int_at("{item}.rivals.size"),
      it => with_owner(reply, "{item}.rivals.{it}"),
    )
    "{with_owner(reply, item)}: {rivals.join(", ")}"
  })
}

fn with_owner(reply: Reply, path: Str) -> Text {
  "{reply.text_at("{path}.name")} ({reply.text_at("{path}.owner")})"
}
