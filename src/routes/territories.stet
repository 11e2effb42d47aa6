// The routes for the territory plan.
import error
import server/http { Request, Response, SignedIn, Staff }
import server/verbs { Verbs }
import ../fields
import ../handover
import ../state { State, database }
import ../territories { Plan }
import ./limits
import ./previews { Confirmation, Report }

pub fn add_routes(edit router: http.Router<Text>) {
  router.read("GET /territories", show)
  router.with(limits.for_plan, group => {
    // allow(mass-assignment): a manager sets the whole plan.
    group.write("PUT /territories", apply)

    // allow(mass-assignment): a preview saves nothing.
    group.read("POST /territories/preview", preview)
  })
}

fn show(_: SignedIn<Text>) -> Plan { error.found(database.state().plan()) }

fn preview(_: Staff<Text>, request: Request, plan: Plan) -> Report {
  now = Clock.now()
  database.read(request, saved => {
    var state = copy saved

    // allow(lost-edit): a preview is the real change, made to a copy.
    change(edit state, plan, now)
  })
}

fn apply(caller: Staff<Text>, request: Request, confirmed: Confirmation, plan: Plan) -> Response {
  previews.refuse_other_parameters(request)
  database.write(request, caller, (state, tx) => {
    report = change(edit state, plan, tx.now)
    confirmed.refuse_outdated(report)
    http.json_of(200, report)
  })
}

fn change(edit state: State, plan: Plan, now: Moment) -> Report {
  check_plan(state, plan)
  effects = handover.change_plan(edit state, plan, now)
  previews.report(state.plans.size(), plan, effects)
}

fn check_plan(state: State, plan: Plan) {
  if plan.shortest_size() > limits.max_request {
    fail error.new(413, "the plan is too large", code: "too_large")
  }

  fields.check_territory_names(state, plan)
  fields.check_rep_id(state, "fallback", plan.fallback)
  var seen = Set<Text>()
  for index, territory in plan.territories {
    fields.check_rep_id(state, "territories[{index}].rep", territory.rep)

    // A meeting's rule refers to its territory by name.
    error.check(seen.add(territory.name), "two territories have the same name")
  }
}
