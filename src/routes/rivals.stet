// The routes for customers that may have two owners.
import error
import server/http { Request, Response, SignedIn, Staff }
import server/verbs { Verbs }
import ../companies
import ../rivals { Clash }
import ../rulings { Ruling }
import ../state { State, database }
import ./limits
import ./paging { Listing, Paging, listing }

pub fn add_routes(edit router: http.Router<Text>) {
  router.with(limits.for_rivals, group => group.read("GET /clashes", list_clashes))
  router.write("PUT /companies/:id/unrelated/:other", rule_unrelated)
  router.write("DELETE /companies/:id/unrelated/:other", withdraw)
}

fn list_clashes(_: SignedIn<Text>, request: Request, wanted: Paging) -> Listing<Clash> {
  now = Clock.now()
  database.read(request, state => listing(rivals.clashes(state, now, wanted.cursor, wanted.limit)))
}

fn rule_unrelated(caller: Staff<Text>, request: Request, id: Str, other: Str) -> Response {
  database.write(request, caller, (state, _) => {
    key = key_for(state, id, other)
    if companies.head_of(state.companies, id) == companies.head_of(state.companies, other) {
      fail error.conflict("those companies are in one family", code: "same_family")
    }

    state.rulings.put(key, Ruling {})
    http.empty(204)
  })
}

fn withdraw(caller: Staff<Text>, request: Request, id: Str, other: Str) -> Response {
  database.write(request, caller, (state, _) => {
    state.rulings.remove(key_for(state, id, other))
    http.empty(204)
  })
}

fn key_for(state: State, id: Str, other: Str) -> (Text, Text) {
  _ = error.found(state.companies.get(id))
  _ = error.found(state.companies.get(other))
  rulings.key(id, other)
}
