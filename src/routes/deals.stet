// The routes for deals.
import error
import format { Flat }
import json { Json }
import server/http { Created, Reply, Request, Response, SignedIn, Staff }
import server/verbs { Verbs }
import ../companies
import ../deals { Deal }
import ../deputies
import ../fields
import ../handover
import ../names { NewName }
import ../ownership
import ../state { State, database }
import ./limits
import ./paging { Listing, Paging, listing }

pub fn add_routes(edit router: http.Router<Text>) {
  router.read("GET /deals", list)
  router.with(limits.for_handover, group => {
    group.write("POST /deals", open)
    group.write("POST /deals/:id/pass", pass)
    group.write("POST /deals/:id/close", close)
  })
}

data DealView is Json { id: Text, deal: Flat<Deal> }

fn view(id: Str, deal: Deal) -> DealView { DealView { id, deal: Flat(deal) } }

fn list(_: SignedIn<Text>, request: Request, wanted: Paging) -> Listing<DealView> {
  database.read(
    request,
    state => listing(
      state.deals.all().page(wanted.cursor, wanted.limit, (id, deal) => view(id, deal))
    ),
  )
}

data NewDeal is Json { company: Text, title: NewName, rep: Text? }

fn open(caller: Staff<Text>, request: Request, new: NewDeal) -> Response {
  database.write(request, caller, (state, tx) => {
    fields.check_company_id(state, "company", new.company)
    id = tx.new_id()
    if state.deals.has(id) { panic("a new id is unused") }
    deal = Deal {
      company: new.company,
      title: new.title,
      rep: rep_for(state, new),
      opened_at: tx.now,
    }

    save(edit state, id, deal, tx.now)
    Created(view(id, deal)).respond()
  })
}

// A deal goes to the account's owner, unless the manager names someone else who may have it.
fn rep_for(state: State, new: NewDeal) -> Text {
  current = ownership.required(state, new.company)
  rep = new.rep else current.owner
  if rep == current.owner { return rep }

  fields.check_rep_id(state, "rep", rep)
  if current.rule is :open_deal(_) {
    fail error.conflict("someone else has an open deal with this family", code: "deal_conflict")
  }

  rep
}

data Recipient is Json { rep: Text }

fn pass(caller: Staff<Text>, request: Request, id: Str, body: http.Later<Recipient>) -> Response {
  database.write(request, caller, (state, tx) => {
    var deal = error.found(state.deals.get(id))
    rep = body.read().rep
    fields.check_rep_id(state, "rep", rep)
    refuse_closed(deal)

    // Saving would try the family's waiting meetings again, even if the deal stayed where it is.
    if rep != deal.rep {
      deal = Deal { ..deal, rep, pass_id: tx.new_id() }
      save(edit state, id, deal, tx.now)
    }

    http.json_of(200, view(id, deal))
  })
}

fn close(caller: Staff<Text>, request: Request, id: Str) -> Response {
  database.write(request, caller, (state, tx) => {
    var deal = error.found(state.deals.get(id))
    refuse_closed(deal)
    deal.closed_at = tx.now
    save(edit state, id, deal, tx.now)
    http.json_of(200, view(id, deal))
  })
}

fn refuse_closed(deal: Deal) {
  if deal.closed_at is not none {
    fail error.conflict("the deal is already closed", code: "closed")
  }
}

fn save(edit state: State, id: Str, deal: Deal, now: Moment) {
  before = copy state
  state.deals.put(id, deal)
  family = companies.family_of(state.companies, deal.company)
  deputies.refuse_takeover(before, state, family)
  _ = handover.update_meetings(edit state, family.members, now)
}
