// Fills the built server with companies that share a first word, a domain and an owner, under a
// plan of 8,000 locations. Their one rival is the newest company, so every search has to read them
// all.
import exec
import json { Json }
import tasks
import time
import web
import ./largest { Saved, sending }

data Offer is Json { lookalikes: List<Saved>, rivals: List<Saved> }
data Clash { id: Text, rivals: List<Saved> }
data Clashes is Json { items: List<Clash>, next: Text? }

fn large_plan() -> Text {
  regions = List.filled_by(8_000, index => {
    "U{Char(u8('A' + index / 1_000))}-{(index % 1_000).to_radix(36, 2).upper_ascii()}"
  })

  locations = json.encode(regions + ["FR"])
  `{"territories":[{"name":"Far","rep":"bo","locations":ALL}],"fallback":"ann"}`.replace(
    "ALL",
    locations,
  )
}

fn add_company(api: web.Client, name: Str, location: Str) -> Text {
  company = json.object().put("name", name).put("location", location).put("employees", 9)
  api.post_json<Saved>("/companies", company.put("domains", ["nova.example"]).finish()).id
}

fn prospect(name: Str) -> json.Writer {
  about = json.object().put("company", name).put("location", "DE").put("employees", 9)
  json.object().object("prospect", about.put("domain", "nova.example"))
}

fn book(api: web.Client, name: Str, start: Moment, unrelated_to: [Text]) {
  meeting = prospect(name).put("contact", "Kim").put("host", "ann").put("start", start)
  _ = api.post_json<Saved>("/meetings", meeting.put("unrelated_to", copy unrelated_to).finish())
}

fn clashes(api: web.Client, cursor: Str = "") -> Clashes {
  api.get("/clashes?limit=200&cursor={cursor}").parse_json<Clashes>()
}

fn main() { run(company_count: 10_000, meeting_count: 1_000) }

pub fn run(company_count: Int, meeting_count: Int) {
  server = largest.start()
  api = largest.log_in()
  for rep in ["ann", "bo"] {
    _ = api.request("/reps/{rep}", sending("PUT", largest.tireless))
  }

  _ = api.request("/territories", sending("PUT", largest.plan_for("ann")))
  ids = tasks.map_index(
    company_count - 2,
    max_tasks: 16,
    index => add_company(api, "Nova {index}", "DE"),
  )
  first = time.date(Clock.now() + 48h).start_of_day()
  _ = tasks.map_index(
    meeting_count - 1,
    max_tasks: 16,
    index => book(api, "Nova {index}", first + 30m * (index + 1), []),
  )
  _ = api.request("/territories", sending("PUT", large_plan()))
  if not clashes(api).items.is_empty() { panic("there's a clash among one owner's companies") }

  rival = Saved { id: add_company(api, "Nova Paris", "FR") }
  offer = api.post_json<Offer>("/offers", prospect("Nova Berlin").finish())
  if offer.lookalikes.map(it => it.id) != ids.sorted()[..10] or offer.rivals != [rival] {
    panic("the offer has the wrong lookalikes or rivals")
  }

  book(api, "Nova Berlin", first, [rival.id])
  booked = ids[..meeting_count - 1].sorted()
  _ = api.request("/companies/{booked[0]}/unrelated/{rival.id}", sending("PUT", ""))
  page = clashes(api)
  listed = page.items + clashes(api, page.next else panic("there's another page")).items
  if listed.map(it => it.id) != booked[1..401] or listed.any(it => it.rivals != [rival]) {
    panic("the wrong clashes are listed")
  }

  if exec.stop(server, :term, 10s) is not :exited(0) { panic("the server didn't stop cleanly") }
}
