// The routes for the territory plan.
import codec
import error
import json { Json }
import sha256
import url
import server/http { Request, Response, SignedIn, Staff }
import server/verbs { Verbs }
import ../handover { Effect }
import ../state { State, database }
import ../territories { Plan }
import ./limits

pub fn add_routes(edit router: http.Router<Text>) {
  router.read("GET /territories", show)
  router.with(limits.for_handover, group => {
    // allow(mass-assignment): a manager sets the whole plan.
    group.write("PUT /territories", apply)

    // allow(mass-assignment): a preview saves nothing.
    group.read("POST /territories/preview", preview)
  })
}

fn show(_: SignedIn<Text>) -> Plan { error.found(database.state().plan()) }

// `fingerprint` stands for the plan, the one that it replaces, and each meeting that doesn't stay.
data Report is Json {
  fingerprint: Text,
  stay: List<Effect>,
  move: List<Effect>,
  needs_rescheduling: List<Effect>,
}

fn preview(_: Staff<Text>, request: Request, plan: Plan) -> Report {
  now = Clock.now()
  database.read(request, saved => {
    var state = copy saved

    // allow(lost-edit): a preview is the real change, made to a copy.
    change(edit state, plan, now)
  })
}

data Confirmation { fingerprint: Text? }
Confirmation is http.Query { null_is_none = false }  // An empty fingerprint mustn't skip the check.

fn apply(caller: Staff<Text>, request: Request, confirmed: Confirmation, plan: Plan) -> Response {
  refuse_other_parameters(request)
  database.write(request, caller, (state, tx) => {
    report = change(edit state, plan, tx.now)
    if confirmed.fingerprint is some(previewed) and previewed != report.fingerprint {
      fail error.conflict(
        "the effects are no longer those that were previewed",
        code: "preview_outdated",
      )
    }

    http.json_of(200, report)
  })
}

// The library would ignore these, so a mistyped check would apply the plan unchecked.
fn refuse_other_parameters(request: Request) {
  query = request.target().cut('?').1 else return
  other = url.parse_query(query).first_where(it => it.name != "fingerprint") else return
  refusal = error.bad_request("isn't a known query parameter", code: "unknown_name")
  fail error.with_field(refusal, other.name)
}

fn change(edit state: State, plan: Plan, now: Moment) -> Report {
  check_plan(state, plan)
  effects = handover.change_plan(edit state, plan, now)
  move = effects.filter(it => it.outcome is :move)
  needs_rescheduling = effects.filter(it => it.outcome is :needs_rescheduling)
  summed_up = json.encode((state.plans.size(), plan, move, needs_rescheduling))
  Report {
    fingerprint: codec.hex(sha256.sha256(summed_up)),
    stay: effects.filter(it => it.outcome is :stay),
    move,
    needs_rescheduling,
  }
}

fn check_plan(state: State, plan: Plan) {
  _ = error.check_field("fallback", state.reps.get(plan.fallback), "must be a representative's id")
  var seen = Set<Text>()
  for index, territory in plan.territories {
    _ = error.check_field(
      "territories[{index}].rep",
      state.reps.get(territory.rep),
      "must be a representative's id",
    )

    // A meeting's rule refers to its territory by name.
    error.check(seen.add(territory.name), "two territories have the same name")
  }
}
