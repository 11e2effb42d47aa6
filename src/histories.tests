// Runs generated histories against the server, beside plain models of the accounts and meetings.
import json { Json }
import server/scenarios { Reply, TestClient }
import ./account_model { Accounts, Company, Deal, Firm, Person, Place, Plan, Scale, Territory }
import ./meeting_model { Diary, Promise, Period, Schedule }
import ./samples { at }
import ./scenes {
  add_company, close_deal, open_deal, open_office, pass_deal, prospect, put_rep, time_at,
  with_server,
}

type Pick = Int where 0 <= it <= 11

table Span  | length: Duration {
  quarter   | 15m
  hour      | 1h
  day       | 24h
  fortnight | 336h
}

type Wait = Span where it != :fortnight
type Quarters = Int where 1 <= it <= 4

type Step =
  | book(Firm, Quarters, Wait)
  | redraw(Plan)
  | adopt(Firm, Firm?)
  | describe(Firm, Place, Scale)
  | set_domain(Firm, Bool)
  | rule(Firm, Firm, Bool)
  | open(Firm, Person)
  | pass(Pick, Person)
  | close(Pick)
  | leave(Person, Span)
  | come_back(Pick)
  | work(Person, Schedule)
  | reschedule(Pick)
  | reschedule_flagged
  | cancel(Pick)
  | wait(Wait)

type Model { boss: TestClient, accounts: Accounts, diary: Diary, step_count: Int = 0 }

fn Model.perform(edit self, step: Step) {
  @step_count += 1
  match step {
    :book(firm, quarters, lead) => @book(firm, 15 * quarters, @diary.now + lead.length)
    :redraw(plan) => @redraw(plan)
    :adopt(firm, parent) =>
      @edit_company(firm, Company { ..@accounts.companies[Int(firm)], parent })
    :describe(firm, place, scale) =>
      @edit_company(firm, Company { ..@accounts.companies[Int(firm)], place, scale })
    :set_domain(firm, is_shared) => @set_domain(firm, if is_shared { "shared" } else { firm.name })
    :rule(one, other, is_withdrawn) => @rule(one, other, is_withdrawn)
    :open(firm, rep) => @open(firm, rep)
    :pass(pick, rep) => if not @accounts.deals.is_empty() {
      @pass(pick % @accounts.deals.size, rep)
    }
    :close(pick) => if not @accounts.deals.is_empty() {
      var next = copy @accounts
      deal = next.deals.remove(pick % next.deals.size)
      @change_accounts(deal.firm, next, close_deal(@boss, deal.id), 200)
    }
    :leave(rep, span) => {
      (start, end) = (@diary.now, @diary.now + span.length)
      reply = @boss.post(
        "/reps/{rep.name}/absences",
        json.object().put("start", start).put("end", end).finish(),
      )
      @diary.absences.push((reply.text_at("id"), rep, Period { start, end }))
    }
    :come_back(pick) => if not @diary.absences.is_empty() {
      (id, rep, _) = @diary.absences.remove(pick % @diary.absences.size)
      expect @boss.delete("/reps/{rep.name}/absences/{id}").status() == 204
    }
    :work(rep, schedule) => @work(rep, schedule)
    :reschedule(pick) => @reschedule(pick % @diary.meetings.size)
    :reschedule_flagged => {
      flagged = @diary.meetings.find_where(it => @diary.status(it) == "needs_rescheduling")
      if flagged is some(index) { @reschedule(index) }
    }
    :cancel(pick) => @cancel(pick % @diary.meetings.size)
    :wait(span) => {
      scenarios.wait(span.length, jumps: 1)
      @diary.now += span.length
    }
  }
}

// Bo is Ann's deputy, and Cy stands in whenever Bo isn't free at once.
fn Model.work(edit self, rep: Person, schedule: Schedule) {
  (deputy, max_wait_days): (Text?, Int?) = match rep {
    :ann => ("bo", none)
    :bo => ("cy", 0)
    :cy => (none, none)
  }

  expect put_rep(@boss, rep.name, schedule.zone, deputy, max_wait_days, schedule.json()).status()
    == 200
  @diary.schedules[Int(rep)] = schedule
}

fn Model.book(edit self, firm: Firm, minutes: Int, from: Moment) {
  wish = json.object()
    .put("prospect", prospect(firm.name, "US"))
    .put("minutes", minutes)
    .put("from", from)
  offered = @boss.post("/offers", wish.finish())
  (host, start) = (person_at(offered, "offer.host"), time_at(offered, "offer.times.0"))
  (owner, rule) = @accounts.ownership(firm)
  expect person_at(offered, "ownership.owner") == owner
    and offered.json_at("ownership.rule") == rule

  body = wish.put("contact", "Kim").put("host", host.name).put("start", start).finish()
  meeting = Promise {
    id: @boss.post("/meetings", body).text_at("id"),
    firm,
    booked_in_step: @step_count,
    period: Period { start, end: start + 1m * minutes },
    owner,
    rule,
    host,
    is_cover: host != owner,
  }

  expect @diary.can_host(host, meeting)
  @diary.meetings.push(meeting)
}

fn Model.reschedule(edit self, index: Int) {
  was = @diary.meetings[index]
  offered = @boss.get("/meetings/{was.id}/offer")
  expect offered.status() == if @diary.is_upcoming(was) { 200 } else { 409 }
  if offered.status() != 200 { return }

  (host, start) = (person_at(offered, "host"), time_at(offered, "times.0"))
  body = json.object().put("host", host.name).put("start", start).finish()
  expect @boss.post("/meetings/{was.id}/reschedule", body).text_at("status") == "booked"
  @diary.meetings[index] = Promise {
    ..was,
    period: Period { start, end: start + (was.period.end - was.period.start) },
    host,
    is_cover: host != was.owner,
    is_marked: false,
    earlier_starts: was.earlier_starts + [was.period.start],
  }

  expect @diary.can_host(host, @diary.meetings[index])
}

fn Model.cancel(edit self, index: Int) {
  is_upcoming = @diary.is_upcoming(@diary.meetings[index])
  reply = @boss.post("/meetings/{@diary.meetings[index].id}/cancel", "")
  expect reply.status() == if is_upcoming { 200 } else { 409 }
  if is_upcoming { @diary.meetings[index].is_canceled = true }
}

fn Model.edit_company(edit self, firm: Firm, company: Company) {
  parent = company.parent.map(it => json.quote(@accounts.companies[Int(it)].id)) else "null"
  fields = "\"location\":\"{company.place.code}\",\"employees\":{company.scale.employees}"
  before = listed(@boss)
  (shown, reply) = @preview_and_patch(firm, "\{{fields},\"parent\":{parent}\}")
  if company.parent is some(above) and @accounts.is_under(above, firm) {
    expect reply.status() == 409 and reply.text_at("error") == "parent_loop"
    return
  }

  var next = copy @accounts
  next.companies[Int(firm)] = company
  relatives = @relatives(firm, next)
  @change_accounts(firm, next, reply, 200)
  if reply.status() == 200 { @compare_report(shown, before, relatives) }
}

// Expects the preview to change nothing, and to be refused just as the edit is.
fn Model.preview_and_patch(self, firm: Firm, body: Str) -> (Reply, Reply) {
  (path, before) = ("/companies/{@accounts.companies[Int(firm)].id}", listed(@boss))
  saved = @boss.get(path).body
  shown = @boss.post("{path}/preview", body)
  expect listed(@boss) == before and @boss.get(path).body == saved

  fingerprint = if shown.status() == 200 { shown.text_at("fingerprint") } else { "none" }
  reply = @boss.patch("{path}?fingerprint={fingerprint}", body)
  expect reply.status() == shown.status() and (reply.status() == 200 or reply.body == shown.body)
  (shown, reply)
}

// This and `rule` leave the models as they are, since neither may change an owner or a meeting.
fn Model.set_domain(self, firm: Firm, label: Str) {
  before = listed(@boss)
  (shown, _) = @preview_and_patch(firm, `{"domains":["LABEL.com"]}`.replace("LABEL", label))
  @compare_report(shown, before, @relatives(firm, @accounts))
}

fn Model.rule(self, one: Firm, other: Firm, is_withdrawn: Bool) {
  ids = [one, other].map(it => @accounts.companies[Int(it)].id)
  path = "/companies/{ids[0]}/unrelated/{ids[1]}"
  reply = if is_withdrawn { @boss.delete(path) } else { @boss.put(path, "") }
  is_refused = not is_withdrawn and @accounts.head(one) == @accounts.head(other)
  expect reply.status() == if is_refused { 409 } else { 204 }
}

fn Model.open(edit self, firm: Firm, rep: Person) {
  (owner, rule) = @accounts.ownership(firm)
  reply = open_deal(@boss, @accounts.companies[Int(firm)].id, rep.name)
  if rep != owner and rule.contains("open_deal") {
    expect reply.status() == 409 and reply.text_at("error") == "deal_conflict"
    return
  }

  var next = copy @accounts
  id = if reply.status() == 201 { reply.text_at("id") } else { "refused" }
  next.deals.push(Deal { id, firm, rep, given_in_step: @step_count })
  @change_accounts(firm, next, reply, 201)
}

fn Model.pass(edit self, index: Int, rep: Person) {
  deal = @accounts.deals[index]
  reply = pass_deal(@boss, deal.id, rep.name)
  if rep == deal.rep {
    expect reply.status() == 200
    return
  }

  var next = copy @accounts
  next.deals[index] = Deal { ..deal, rep, given_in_step: @step_count }
  @change_accounts(deal.firm, next, reply, 200)
}

// Expects the reply to a change that would lead to `next`, which only a takeover may stop.
fn Model.change_accounts(edit self, firm: Firm, next: Accounts, reply: Reply, status: Int) {
  covered = @diary.taken_over(@accounts, next)
  if not covered.is_empty() {
    expect reply.status() == 409 and reply.text_at("error") == "deputy_cannot_own"
    words = reply.text_at("message").split_in(ascii_set(` ,"()`)).map(it => Text(it))
    named = @accounts.deals.filter(it => words.has(it.id))
    expect covered.any(meeting => {
      winning = next.deals.first_where(it => next.head(it.firm) == next.head(meeting.firm))
      words.has(meeting.host.name)
        and words.has(meeting.firm.name)
        and named == @accounts.deals.filter(it => it.id == winning?.id)
    })

    return
  }

  expect reply.status() == status
  @hand_over(next, @relatives(firm, next))
}

// Returns the firm's family, as it is and as it would be.
fn Model.relatives(self, firm: Firm, next: Accounts) -> List<Firm> {
  Firm.all.filter(
    it => @accounts.head(it) == @accounts.head(firm) or next.head(it) == next.head(firm)
  )
}

fn Model.hand_over(edit self, next: Accounts, firms: [Firm]) {
  @diary.hand_over(next, firms, Map.of(listed(@boss), it => (it.id, it.host)))
  @accounts = next
}

fn Model.redraw(edit self, plan: Plan) {
  before = listed(@boss)
  shown = @boss.post("/territories/preview", plan.json())
  expect shown.status() == 200 and listed(@boss) == before
  expect @boss.put("/territories", plan.json()).body == shown.body
  @hand_over(Accounts { ..@accounts, plan }, Firm.all)
  @compare_report(shown, before, Firm.all)
}

// Compares the preview's three lists with the meetings as they're read before and after the change.
fn Model.compare_report(self, shown: Reply, before: [Listed], firms: [Firm]) {
  var happened = Report {}
  for index, after in listed(@boss) {
    meeting = @diary.meetings[index]
    if not @diary.is_upcoming(meeting) or not firms.has(meeting.firm) { continue }
    was = before[index]
    effect = Effect {
      meeting: was.id,
      company: was.company,
      slot: was.slot,
      before: was.assignment(),
      after: after.assignment(),
    }

    if after.status == "needs_rescheduling" {
      happened.needs_rescheduling.push(effect)
    } else if (after.host, after.ownership.owner) == (was.host, was.ownership.owner) {
      happened.stay.push(effect)
    } else {
      happened.move.push(effect)
    }
  }

  expect json.try_decode<Report>(shown.body) == happened
}

data ListedSlot { start: Moment, minutes: Int }
data ListedOwner { owner: Text, rule: json.RawJson }
data ListedRecord { previous: ListedSlot }
data Assignment { ownership: ListedOwner, host: Text, host_role: Text }

data Effect {
  meeting: Text,
  company: Text,
  slot: ListedSlot,
  before: Assignment,
  after: Assignment,
}

data Report is Json {
  stay: List<Effect> = [],
  move: List<Effect> = [],
  needs_rescheduling: List<Effect> = [],
}

data Listed is Json {
  id: Text,
  company: Text,
  status: Text,
  slot: ListedSlot,
  ownership: ListedOwner,
  host: Text,
  host_role: Text,
  reschedulings: List<ListedRecord>,
}

fn Listed.assignment(self) -> Assignment {
  Assignment { ownership: @ownership, host: @host, host_role: @host_role }
}

// Returns every meeting, in the order of booking.
fn listed(boss: TestClient) -> List<Listed> {
  items = boss.get("/meetings?limit=200&from=2027-01-01T00:00:00Z").json_at("items")
  (json.try_decode<List<Listed>>(items) else panic("those are meetings")).sorted_by(it => it.id[..])
}

fn person_at(reply: Reply, path: Str) -> Person {
  Person.from_name(reply.text_at(path)) else panic("that's a person")
}

data ListedDeal is Json { id: Text, rep: Text, closed_at: Moment? }

fn Model.compare(self) {
  deals = json.try_decode<List<ListedDeal>>(@boss.get("/deals?limit=200").json_at("items"))
    else panic("those are deals")
  expect deals.filter(it => it.closed_at is none)
    == @accounts.deals.map(it => ListedDeal { id: it.id, rep: it.rep.name, closed_at: none })

  all = listed(@boss)
  expect all.map(it => it.id) == @diary.meetings.map(it => it.id)
  for index, saved in all {
    meeting = @diary.meetings[index]
    expect Period { start: saved.slot.start, end: saved.slot.start + 1m * saved.slot.minutes }
      == meeting.period
    expect saved.reschedulings.map(it => it.previous.start) == meeting.earlier_starts
    expect saved.ownership.owner == meeting.owner.name
      and saved.ownership.rule.text() == meeting.rule
    expect saved.host == meeting.host.name and saved.host_role == meeting.host_role()
    expect saved.status == @diary.status(meeting)
    if @diary.is_upcoming(meeting) {
      expect (meeting.owner, meeting.rule) == @accounts.ownership(meeting.firm)
    }
  }
}

const first_plan = Plan {
  territories: [
    Territory { rep: :ann, places: [:germany], least: :small, most: none },
    Territory { rep: :bo, places: [:usa, :germany], least: none, most: :medium },
  ],
  fallback: :cy,
}

// Takes the `first` steps, books a meeting with each firm, and then takes the `rest`.
fn run_history(first: [Step], rest: [Step]) {
  with_server(() => {
    (boss, _) = open_office()
    var companies = List<Company>()
    for index, place in [Place.germany, :california, :canada, :germany] {
      companies.push(Company {
        id: add_company(boss, Firm.all[index].name, place.code),
        place,
        scale: :medium,
      })
    }

    var model = Model {
      boss,
      accounts: Accounts { plan: first_plan, companies },
      diary: Diary { now: at("03-01T09:00") },
    }

    for rep in Person.all { model.perform(:work(rep, :office)) }
    model.perform(:redraw(first_plan))
    for step in first { model.perform(step) }
    for firm in Firm.all { model.perform(:book(firm, 2, :day)) }
    for step in rest {
      model.perform(step)
      model.compare()
    }
  })
}

type History = List<Step> where it.size <= 40

test "in any history, meetings keep their times and have their rightful owners" (
  history: History,
  away_at_first: Person?,
) with scenarios {
  set_time_limit(5m)
  run_history(if away_at_first is some(rep) { [:leave(rep, :fortnight)] } else { [] }, history)
}

type DealStep = Step
  where it is :open(_, _) | :pass(_, _) | :close(_) | :adopt(_, _) | :book(_, _, _)

type DealHistory = List<DealStep> where it.size <= 20

// The histories above seldom pass a deal that's older than a cover, so these begin with several.
test "in any history of deals, no deputy wins a customer whom they covered" (
  history: DealHistory,
  next_in_line: Person,
) with scenarios {
  set_time_limit(5m)
  first: List<Step> = [
    :adopt(:dune, :acme),
    :open(:acme, :ann),
    :open(:dune, :ann),
    :open(:brio, :ann),
    :open(:cask, :bo),
    :pass(1, next_in_line),
    :leave(:ann, :fortnight),
  ]
  run_history(first, history)
}
