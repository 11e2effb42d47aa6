// The routes for the territory plan.
import error
import server/http { Request, Response, SignedIn, Staff }
import server/verbs { Verbs }
import ../handover
import ../state { State, database }
import ../territories { Plan }

pub fn add_routes(edit router: http.Router<Text>) {
  router.read("GET /territories", show)

  // allow(mass-assignment): a manager sets the whole plan.
  router.write("PUT /territories", apply)
}

fn show(_: SignedIn<Text>) -> Plan { error.found(database.state().plan()) }

fn apply(caller: Staff<Text>, request: Request, plan: Plan) -> Response {
  database.write(request, caller, (state, tx) => {
    check_plan(state, plan)
    _ = handover.change_plan(edit state, plan, tx.now)
    http.json_of(200, plan)
  })
}

fn check_plan(state: State, plan: Plan) {
  _ = error.check_field("fallback", state.reps.get(plan.fallback), "must be a representative's id")
  var seen = Set<Text>()
  for index, territory in plan.territories {
    _ = error.check_field(
      "territories[{index}].rep",
      state.reps.get(territory.rep),
      "must be a representative's id",
    )

    // A meeting's rule refers to its territory by name.
    error.check(seen.add(territory.name), "two territories have the same name")
  }
}
