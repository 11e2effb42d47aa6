// The routes for representatives.
import error
import format { Flat }
import json { Json }
import server/http { Request, Response, SignedIn, Staff }
import server/verbs { Verbs }
import ../fields
import ../reps { Rep, RepId }
import ../state { database }
import ./paging { Listing, Paging, listing }

pub fn add_routes(edit router: http.Router<Text>) {
  router.read("GET /reps", list)

  // allow(mass-assignment): a manager sets every field of a representative.
  router.write("PUT /reps/:id", save)
}

data RepView is Json { id: Text, rep: Flat<Rep> }

fn list(_: SignedIn<Text>, request: Request, wanted: Paging) -> Listing<RepView> {
  database.read(request, state => {
    listing(state.reps.all()
      .page(wanted.cursor, wanted.limit, (id, rep) => RepView { id, rep: Flat(rep) }))
  })
}

fn save(caller: Staff<Text>, request: Request, id: RepId, rep: Rep) -> Response {
  database.write(request, caller, (state, _) => {
    fields.check_rep_name(state, id, rep)
    if rep.deputy is some(deputy) {
      error.check(
        deputy != id and state.reps.has(deputy),
        "deputy must be another representative's id",
      )
    }

    state.reps.put(id, rep)
    http.json_of(200, RepView { id, rep: Flat(rep) })
  })
}
