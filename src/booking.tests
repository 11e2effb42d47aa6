// Runs generated histories against the server, beside a plain model of who owns what and which
// times were promised.
import json { Json }
import server/scenarios { TestClient }
import ./scenes {
  add_absence, add_company, ask, open_deal, open_office, plan_json, prospect, put_rep, time_at,
  with_server,
}

type Person = ann | bo | cy

table Firm | country: Str {
  acme     | "DE"
  brio     | "FR"
  cask     | "JP"
  dune     | "DE"
}

type Step =
  | book(Firm)
  | redraw(Person, Person)
  | adopt(Firm, Firm?)
  | open(Firm, Person)
  | close_oldest
  | leave(Person)
  | reschedule_flagged

type Model {
  ids: List<Text>,
  germany: Person = :ann,
  france: Person = :bo,
  parents: List<Firm?> = [none, none, none, none],
  deals: List<(Text, Firm, Person)> = [],  // These are open, and the oldest is first.
  promises: Map<Text, (Firm, Moment)> = Map(),
}

fn Model.head(self, firm: Firm) -> Firm { @head(@parents[Int(firm)] else return firm) }

// Returns the owner and the kind of rule.
fn Model.owner(self, firm: Firm) -> (Person, Text) {
  head = @head(firm)
  for (_, other, rep) in @deals {
    if @head(other) == head { return (rep, "open_deal") }
  }

  if head.country == "JP" { return (:cy, "fallback") }
  rep = if head.country == "DE" { @germany } else { @france }
  (rep, if head == firm { "territory" } else { "parent_territory" })
}

fn Model.perform(edit self, boss: TestClient, step: Step) {
  match step {
    :book(firm) => {
      offered = ask(boss, prospect(firm.name, "US"))
      start = time_at(offered, "offer.times.0")
      body = json.object()
        .put("prospect", prospect(firm.name, "US"))
        .put("contact", "Kim")
        .put("host", offered.text_at("offer.host"))
        .put("start", start)
      @promises[boss.post("/meetings", body.finish()).text_at("id")] = (firm, start)
    }
    :redraw(germany, france) => {
      plan = plan_json(germany.name, france.name)
      shown = boss.post("/territories/preview", plan)
      expect shown.status() == 200 and boss.put("/territories", plan).body == shown.body
      @germany = germany
      @france = france
    }
    :adopt(firm, parent) => {
      var above = parent
      while above is some(next) and next != firm { above = @parents[Int(next)] }
      parent_json = parent.map(it => json.quote(@ids[Int(it)])) else "null"
      reply = boss.patch("/companies/{@ids[Int(firm)]}", "\{\"parent\":{parent_json}\}")
      expect reply.status() == if above is none { 200 } else { 409 }
      if above is none { @parents[Int(firm)] = parent }
    }
    :open(firm, rep) => {
      (owner, rule) = @owner(firm)
      covers = listed(boss).any(
        it => it.host == rep.name
          and it.host_role.ends_with("deputy")
          and @head(@promise(it.id).0) == @head(firm)
      )
      is_allowed = rep == owner or (rule != "open_deal" and not covers)
      reply = open_deal(boss, @ids[Int(firm)], rep.name)
      expect reply.status() == if is_allowed { 201 } else { 409 }
      if is_allowed { @deals.push((reply.text_at("id"), firm, rep)) }
    }
    :close_oldest => if not @deals.is_empty() {
      expect boss.post("/deals/{@deals.remove(0).0}/close", "").status() == 200
    }
    :leave(rep) => expect add_absence(boss, rep.name, "03-01T00:00", "03-15T00:00").status() == 201
    :reschedule_flagged => if listed(boss).first_where(it => it.status == "needs_rescheduling")
        is some(flagged) {
      offered = boss.get("/meetings/{flagged.id}/offer")
      start = time_at(offered, "times.0")
      body = json.object().put("host", offered.text_at("host")).put("start", start).finish()
      expect boss.post("/meetings/{flagged.id}/reschedule", body).text_at("status") == "booked"
      @promises[flagged.id] = (@promise(flagged.id).0, start)
    }
  }
}

fn Model.promise(self, id: Str) -> (Firm, Moment) {
  @promises.get(id) else panic("nobody booked that meeting")
}

data ListedSlot { start: Moment }
data ListedRule { kind: Text }
data ListedOwner { owner: Text, rule: ListedRule }

data Listed is Json {
  id: Text,
  status: Text,
  slot: ListedSlot,
  ownership: ListedOwner,
  host: Text,
  host_role: Text,
}

fn listed(boss: TestClient) -> List<Listed> {
  json.try_decode<List<Listed>>(boss.get("/meetings?limit=200").json_at("items"))
    else panic("those are meetings")
}

fn Model.compare(self, all: [Listed]) {
  expect all.size == @promises.size
  for meeting in all {
    (firm, start) = @promise(meeting.id)
    (owner, rule) = @owner(firm)
    expect meeting.slot.start == start
    expect meeting.ownership.owner == owner.name and meeting.ownership.rule.kind == rule
    expect meeting.host == owner.name
      or meeting.host_role == "deputy"
      or meeting.status == "needs_rescheduling"
    expect all.count(it => it.host == meeting.host and start - 30m < it.slot.start < start + 30m)
      == 1
  }
}

type History = List<Step> where it.size <= 40

test "in any history, meetings keep their times and have their rightful owners" (history: History)
    with scenarios {
  set_time_limit(5m)
  with_server(() => {
    (boss, _) = open_office()
    for (rep, deputy) in [("ann", "bo"), ("bo", "cy")] { _ = put_rep(boss, rep, deputy: deputy) }
    var model = Model { ids: Firm.all.map(firm => add_company(boss, firm.name, firm.country)) }
    for firm in Firm.all { model.perform(boss, :book(firm)) }
    for step in history {
      model.perform(boss, step)
      model.compare(listed(boss))
    }
  })
}
