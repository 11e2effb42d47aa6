// Runs generated histories against the server, beside a plain model of who owns what and which
// times were promised.
import json { Json }
import server/scenarios { Reply, TestClient }
import ./account_model { Accounts, Company, Deal, Firm, Person, Place, Plan, Scale, Territory }
import ./scenes {
  add_absence, add_company, ask, close_deal, open_deal, open_office, prospect, put_rep, time_at,
  with_server,
}

type Pick = Int where 0 <= it <= 7

type Step =
  | book(Firm)
  | redraw(Plan)
  | adopt(Firm, Firm?)
  | describe(Firm, Place, Scale)
  | open(Firm, Person)
  | close(Pick)
  | leave(Person)
  | reschedule_flagged

data Promise { firm: Firm, start: Moment, booked_in_step: Int }

type Model { accounts: Accounts, promises: Map<Text, Promise> = Map(), step_count: Int = 0 }

// Returns whether someone would gain a firm that they covered, thanks to deals opened since.
fn Model.is_takeover(self, boss: TestClient, next: Accounts) -> Bool {
  listed(boss).any(meeting => {
    Promise { firm, booked_in_step, .. } = @promise(meeting.id)
    fair =
      next.deals.filter(it => it.rep.name != meeting.host or it.opened_in_step < booked_in_step)
    meeting.host_role.ends_with("deputy")
      and next.owner(firm).name == meeting.host
      and @accounts.owner(firm).name != meeting.host
      and Accounts { ..next, deals: fair }.owner(firm).name != meeting.host
  })
}

// Expects the reply to a change that would lead to `next`, which only a takeover may stop.
fn Model.change_accounts(edit self, boss: TestClient, next: Accounts, reply: Reply, status: Int) {
  if @is_takeover(boss, next) {
    expect reply.status() == 409 and reply.text_at("error") == "deputy_cannot_own"
    return
  }

  expect reply.status() == status
  @accounts = next
}

fn Model.perform(edit self, boss: TestClient, step: Step) {
  @step_count += 1
  var next = copy @accounts
  match step {
    :book(firm) => {
      offered = ask(boss, prospect(firm.name, "US"))
      start = time_at(offered, "offer.times.0")
      body = json.object()
        .put("prospect", prospect(firm.name, "US"))
        .put("contact", "Kim")
        .put("host", offered.text_at("offer.host"))
        .put("start", start)
      @promises[boss.post("/meetings", body.finish()).text_at("id")] = Promise {
        firm,
        start,
        booked_in_step: @step_count,
      }
    }
    :redraw(plan) => {
      shown = boss.post("/territories/preview", plan.json())
      expect shown.status() == 200 and boss.put("/territories", plan.json()).body == shown.body
      @accounts.plan = plan
    }
    :adopt(firm, parent) => {
      parent_json = parent.map(it => json.quote(next.companies[Int(it)].id)) else "null"
      reply =
        boss.patch("/companies/{next.companies[Int(firm)].id}", "\{\"parent\":{parent_json}\}")
      if parent is some(above) and next.is_under(above, firm) {
        expect reply.status() == 409 and reply.text_at("error") == "parent_loop"
        return
      }

      next.companies[Int(firm)].parent = parent
      @change_accounts(boss, next, reply, 200)
    }
    :describe(firm, place, scale) => {
      next.companies[Int(firm)] = Company { ..next.companies[Int(firm)], place, scale }
      body = json.object().put("location", place.code).put("employees", scale.employees).finish()
      @change_accounts(
        boss,
        next,
        boss.patch("/companies/{next.companies[Int(firm)].id}", body),
        200,
      )
    }
    :open(firm, rep) => {
      (owner, rule) = next.ownership(firm)
      reply = open_deal(boss, next.companies[Int(firm)].id, rep.name)
      if rep != owner and rule.contains("open_deal") {
        expect reply.status() == 409 and reply.text_at("error") == "deal_conflict"
        return
      }

      id = if reply.status() == 201 { reply.text_at("id") } else { "refused" }
      next.deals.push(Deal { id, firm, rep, opened_in_step: @step_count })
      @change_accounts(boss, next, reply, 201)
    }
    :close(pick) => if not next.deals.is_empty() {
      deal = next.deals.remove(pick % next.deals.size)
      @change_accounts(boss, next, close_deal(boss, deal.id), 200)
    }
    :leave(rep) => expect add_absence(boss, rep.name, "03-01T00:00", "03-15T00:00").status() == 201
    :reschedule_flagged => if listed(boss).first_where(it => it.status == "needs_rescheduling")
        is some(flagged) {
      offered = boss.get("/meetings/{flagged.id}/offer")
      start = time_at(offered, "times.0")
      body = json.object().put("host", offered.text_at("host")).put("start", start).finish()
      expect boss.post("/meetings/{flagged.id}/reschedule", body).text_at("status") == "booked"
      @promises[flagged.id] = Promise { ..@promise(flagged.id), start }
    }
  }
}

fn Model.promise(self, id: Str) -> Promise {
  @promises.get(id) else panic("nobody booked that meeting")
}

data ListedSlot { start: Moment }
data ListedOwner { owner: Text, rule: json.RawJson }

data Listed is Json {
  id: Text,
  status: Text,
  slot: ListedSlot,
  ownership: ListedOwner,
  host: Text,
  host_role: Text,
}

fn listed(boss: TestClient) -> List<Listed> {
  json.try_decode<List<Listed>>(boss.get("/meetings?limit=200").json_at("items"))
    else panic("those are meetings")
}

fn Model.compare(self, all: [Listed]) {
  expect all.size == @promises.size
  for meeting in all {
    Promise { firm, start, .. } = @promise(meeting.id)
    (owner, rule) = @accounts.ownership(firm)
    expect meeting.slot.start == start
    expect meeting.ownership.owner == owner.name and meeting.ownership.rule.text() == rule
    expect meeting.host == owner.name
      or meeting.host_role == "deputy"
      or meeting.status == "needs_rescheduling"
    expect all.count(it => it.host == meeting.host and start - 30m < it.slot.start < start + 30m)
      == 1
  }
}

const first_plan = Plan {
  territories: [
    Territory { rep: :ann, places: [:germany], least: :small, most: none },
    Territory { rep: :bo, places: [:usa, :germany], least: none, most: :medium },
  ],
  fallback: :cy,
}

type History = List<Step> where it.size <= 40

test "in any history, meetings keep their times and have their rightful owners" (history: History)
    with scenarios {
  set_time_limit(5m)
  with_server(() => {
    (boss, _) = open_office()
    for (rep, deputy) in [("ann", "bo"), ("bo", "cy")] { _ = put_rep(boss, rep, deputy: deputy) }
    var companies = List<Company>()
    for index, place in [Place.germany, :california, :canada, :germany] {
      companies.push(Company {
        id: add_company(boss, Firm.all[index].name, place.code),
        place,
        scale: :medium,
      })
    }

    var model = Model { accounts: Accounts { plan: first_plan, companies } }
    model.perform(boss, :redraw(first_plan))
    for firm in Firm.all { model.perform(boss, :book(firm)) }
    for step in history {
      model.perform(boss, step)
      model.compare(listed(boss))
    }
  })
}
