// Fills the built server with companies that share a first word, a domain and an owner, under a
// plan of 8,000 locations. Their one rival is the newest company, so every search has to read them
// all.
import json { Json }
import tasks
import web
import ./harness { Saved, book, booking, prospect, put }

data Offer is Json { lookalikes: List<Saved>, rivals: List<Saved> }
data Clash { id: Text, rivals: List<Saved> }
data Clashes is Json { items: List<Clash>, next: Text? }

fn large_plan() -> Text {
  regions = List.filled_by(8_000, index => {
    "U{Char(u8('A' + index / 1_000))}-{(index % 1_000).to_radix(36, 2).upper_ascii()}"
  })

  locations = json.encode(regions + ["FR"])
  `{"territories":[{"name":"Far","rep":"bo","locations":ALL}],"fallback":"ann"}`.replace(
    "ALL",
    locations,
  )
}

fn add_company(api: web.Client, name: Str, location: Str) -> Text {
  company = json.object().put("name", name).put("location", location).put("employees", 9)
  api.post_json<Saved>("/companies", company.put("domains", ["nova.example"]).finish()).id
}

fn nova(name: Str) -> json.Writer { prospect(name, "DE").put("domain", "nova.example") }

fn book_nova(api: web.Client, name: Str, start: Moment, unrelated_to: [Text]) {
  _ = book(api, booking(nova(name), "ann", start).put("unrelated_to", copy unrelated_to))
}

fn clashes(api: web.Client, cursor: Str = "") -> Clashes {
  api.get("/clashes?limit=200&cursor={cursor}").parse_json<Clashes>()
}

fn main() { run(company_count: 10_000, meeting_count: 1_000) }

pub fn run(company_count: Int, meeting_count: Int) {
  server = harness.start()
  api = harness.log_in()
  for rep in ["ann", "bo"] { put(api, "/reps/{rep}", harness.tireless_rep) }

  put(api, "/territories", harness.plan_for("ann"))
  ids = tasks.map_index(
    company_count - 2,
    max_tasks: 16,
    index => add_company(api, "Nova {index}", "DE"),
  )
  first = harness.first_start()
  _ = tasks.map_index(
    meeting_count - 1,
    max_tasks: 16,
    index => book_nova(api, "Nova {index}", first + 30m * (index + 1), []),
  )
  put(api, "/territories", large_plan())
  if not clashes(api).items.is_empty() { panic("there's a clash among one owner's companies") }

  rival = Saved { id: add_company(api, "Nova Paris", "FR") }
  inquiry = json.object().object("prospect", nova("Nova Berlin"))
  offer = api.post_json<Offer>("/offers", inquiry.finish())
  if offer.lookalikes.map(it => it.id) != ids.sorted()[..10] or offer.rivals != [rival] {
    panic("the offer has the wrong lookalikes or rivals")
  }

  book_nova(api, "Nova Berlin", first, [rival.id])
  booked = ids[..meeting_count - 1].sorted()
  put(api, "/companies/{booked[0]}/unrelated/{rival.id}", "")
  page = clashes(api)
  listed = page.items + clashes(api, page.next else panic("there's another page")).items
  if listed.map(it => it.id) != booked[1..401] or listed.any(it => it.rivals != [rival]) {
    panic("the wrong clashes are listed")
  }

  harness.stop(server)
}
