// The routes for the times that representatives are away. Absences never affect who owns an
// account, so assistants may record them too.
import error
import json { Json }
import time
import server/http { Created, Reply, Request, Response, SignedIn }
import server/verbs { Verbs }
import ../calendar { Absence }
import ../state { database }
import ./paging { Listing, Paging, listing }

pub fn add_routes(edit router: http.Router<Text>) {
  router.read("GET /reps/:rep/absences", list)
  router.write("DELETE /reps/:rep/absences/:id", remove)

  // allow(mass-assignment): an absence is just the two times that are sent.
  router.write("POST /reps/:rep/absences", add)
}

const max_absences_per_rep = 1_000

// An offset can take a time past the year 9999, where a Moment's own JSON isn't RFC 3339.
data AbsenceView is Json { id: Text, start: Text, end: Text }

fn view(id: Str, absence: Absence) -> AbsenceView {
  AbsenceView { id, start: time.format(absence.start), end: time.format(absence.end) }
}

fn list(_: SignedIn<Text>, request: Request, rep: Str, wanted: Paging) -> Listing<AbsenceView> {
  database.read(request, state => {
    _ = error.found(state.reps.get(rep))
    absences = state.absences.all().under(rep)
    listing(absences.page(wanted.cursor, wanted.limit, ((_, id), absence) => view(id, absence)))
  })
}

fn add(caller: SignedIn<Text>, request: Request, rep: Str, absence: Absence) -> Response {
  database.write(request, caller, (state, tx) => {
    _ = error.found(state.reps.get(rep))
    if state.absences.count_under(rep) >= max_absences_per_rep {
      fail error.conflict("remove some old absences first", code: "too_many_absences")
    }

    id = tx.new_id()
    state.absences.insert((rep, id), absence)
    Created(view(id, absence)).respond()
  })
}

fn remove(caller: SignedIn<Text>, request: Request, rep: Str, id: Str) -> Response {
  database.write(request, caller, (state, _) => {
    _ = error.found(state.absences.get((rep, id)))
    state.absences.remove((rep, id))
    http.empty(204)
  })
}
