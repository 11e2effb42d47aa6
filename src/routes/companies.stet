// The routes for companies and their family trees.
import error
import format { Flat }
import json { Json }
import server/http { Created, Reply, Request, Response, SignedIn, Staff }
import server/verbs { Verbs }
import ../companies { Companies, Company }
import ../deputies
import ../fields
import ../handover { Effect }
import ../names
import ../ownership { Ownership }
import ../rulings
import ../state { State, database }
import ./limits
import ./paging { Listing, PageSize, listing }
import ./previews { Confirmation, Report }

pub fn add_routes(edit router: http.Router<Text>) {
  router.read("GET /companies", list)
  router.read("GET /companies/:id", show)
  router.with(limits.for_handover, group => {
    group.write("PATCH /companies/:id", apply)
    group.read("POST /companies/:id/preview", preview)
  })

  // allow(mass-assignment): a manager sets every field of a company.
  router.write("POST /companies", add)
}

pub data CompanyView is Json { id: Text, company: Flat<Company> }

pub fn view(id: Str, company: Company) -> CompanyView { CompanyView { id, company: Flat(company) } }

data Search is http.Query { like: names.Name?, cursor: Text = "", limit: PageSize = 50 }

fn list(_: SignedIn<Text>, request: Request, search: Search) -> Listing<CompanyView> {
  database.read(request, state => match search.like {
    some(name) => {
      fields.check_sought_name(state, "like", name)
      page_like(state.companies, name, search.cursor, search.limit)
    }
    none => listing(
      state.companies.all().page(search.cursor, search.limit, (id, company) => view(id, company))
    )
  })
}

// The store can't page through two indexes at once, so this cursor is the last id that was shown.
// As in the other lists, anything else gets the first page.
fn page_like(
  all: Companies,
  name: names.Name,
  cursor: Str,
  limit: PageSize,
) -> Listing<CompanyView> {
  ids = companies.like(all, name, if all.has(cursor) { cursor } else { none }, limit + 1)
  Listing {
    items: ids.first_items(limit).map(id => view(id, companies.stored(all, id))),
    next: if ids.size > limit { ids[limit - 1] } else { none },
  }
}

data CompanyDetail is Json {
  company: Flat<CompanyView>,
  family: companies.Family,
  ownership: Ownership?,
  unrelated: List<Text>,
}

fn show(_: SignedIn<Text>, request: Request, id: Str) -> CompanyDetail {
  database.read(request, state => {
    company = error.found(state.companies.get(id))
    family = companies.family_of(state.companies, id)
    CompanyDetail {
      company: Flat(view(id, company)),
      family,
      ownership: ownership.of_company(state, id),
      unrelated: rulings.unrelated_to(state.rulings, id),
    }
  })
}

fn add(caller: Staff<Text>, request: Request, company: Company) -> Response {
  database.write(request, caller, (state, tx) => {
    id = tx.new_id()
    save(edit state, id, company)
    Created(view(id, company)).respond()
  })
}

// `company` is as the edit would leave it.
data Edit { id: Text, company: Company, are_domains_sent: Bool }

// A patch can't say which fields were sent, so the handlers also take its body as plain JSON.
fn read_edit(
  state: State,
  id: Str,
  body: http.Later<json.Doc>,
  patch: http.Patch<Company>,
) -> Edit {
  // allow(mass-assignment): a manager may change every field of a company.
  company = patch.applied_to(error.found(state.companies.get(id)))
  Edit { id, company, are_domains_sent: body.read().at("domains").has_value() }
}

// An edit that changes nothing counts if it sends the domains, so that sending them twice does no
// more than sending them once.
fn Edit.is_of_domains_alone(self, was: Company) -> Bool {
  if @company == was { @are_domains_sent } else { @company.is_same_but_for_domains(was) }
}

fn preview(
  _: Staff<Text>,
  request: Request,
  id: Str,
  body: http.Later<json.Doc>,
  patch: http.Patch<Company>,
) -> Report {
  now = Clock.now()
  database.read(request, saved => {
    var state = copy saved

    // allow(lost-edit): a preview is the real change, made to a copy.
    change(edit state, read_edit(saved, id, body, patch), now)
  })
}

fn apply(
  caller: Staff<Text>,
  request: Request,
  id: Str,
  confirmed: Confirmation,
  body: http.Later<json.Doc>,
  patch: http.Patch<Company>,
) -> Response {
  previews.refuse_other_parameters(request)
  database.write(request, caller, (state, tx) => {
    wanted = read_edit(state, id, body, patch)
    confirmed.refuse_outdated(change(edit state, wanted, tx.now))
    http.json_of(200, view(id, companies.stored(state.companies, id)))
  })
}

fn change(edit state: State, wanted: Edit, now: Moment) -> Report {
  replaced = view(wanted.id, companies.stored(state.companies, wanted.id))
  previews.report(replaced, wanted.company, revise(edit state, wanted, now))
}

// Saves an edit, and returns its effect on the upcoming meetings of the family as it was and as it
// is.
fn revise(edit state: State, wanted: Edit, now: Moment) -> List<Effect> {
  claim if succeeds {
    handover.are_true_effects(result, old state.meetings, state.meetings)
  }

  Edit { id, company, .. } = wanted
  before = copy state
  save(edit state, id, company)

  // A company that changes families takes its deals along, which may affect both.
  families = companies.families_of(state.companies, [id, companies.head_of(before.companies, id)])
  members = families.flat_map(it => it.members)

  // A handover would try the waiting meetings again, and a domain alone mustn't change a meeting.
  if wanted.is_of_domains_alone(companies.stored(before.companies, id)) {
    return handover.leave_meetings(state, members, now)
  }

  for family in families { deputies.refuse_takeover(before, state, family) }
  handover.update_meetings(edit state, members, now)
}

fn save(edit state: State, id: Str, company: Company) {
  fields.check_company_names(state, id, company)
  if company.parent is some(parent) {
    fields.check_company_id(state, "parent", parent)
    if companies.lineage(state.companies, parent).has(id) {
      fail error.conflict("a company can't be its own ancestor", code: "parent_loop")
    }
  }

  before = copy state.companies
  state.companies.put(id, company)
  if companies.takes_used_name(before, state.companies, id) {
    fail error.conflict("another company has that name or alias", code: "name_taken")
  }
}
