// The routes for customers that may have two owners.
import json { Json }
import server/http { Request, SignedIn }
import server/verbs { Verbs }
import ../meetings
import ../names { Name }
import ../rivals { Rival }
import ../state { database }
import ./limits
import ./paging { Listing, Paging, listing }

pub fn add_routes(edit router: http.Router<Text>) {
  router.with(limits.for_rivals, group => group.read("GET /clashes", list_clashes))
}

data Clash is Json { id: Text, name: Name, owner: Text, rivals: List<Rival> }

fn list_clashes(_: SignedIn<Text>, request: Request, wanted: Paging) -> Listing<Clash> {
  now = Clock.now()
  database.read(request, state => {
    booked = meetings.companies_to_meet(state.meetings, now)
    var finder = rivals.Finder(state)
    listing(state.companies.all().page<Clash>(wanted.cursor, wanted.limit, (id, company) => {
      if not booked.has(id) { return none }
      found = finder.rivals_of(state, id)
      if found.is_empty() { return none }
      Clash { id, name: company.name, owner: finder.owner_of(state, id), rivals: found }
    }))
  })
}
