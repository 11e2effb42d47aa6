// The routes for meetings.
import error
import format { Flat }
import json { Json }
import server/http { Created, Reply, Request, Response, SignedIn }
import server/verbs { Verbs }
import ../booking { Choice }
import ../meetings { Meeting }
import ../names { Name }
import ../offers { Wish }
import ../prospects { Prospect }
import ../slots { Minutes, Start }
import ../state { database }

pub fn add_routes(edit router: http.Router<Text>) {
  router.read("GET /meetings/:id", show)
  router.write("POST /meetings", book)
}

data MeetingView is Json { id: Text, meeting: Flat<Meeting> }

fn view(id: Str, meeting: Meeting) -> MeetingView { MeetingView { id, meeting: Flat(meeting) } }

fn show(_: SignedIn<Text>, id: Str) -> MeetingView {
  state = database.state()
  view(id, error.found(state.meetings.get(id)))
}

// The host is sent so that the customer never meets someone other than whom they were offered.
data NewMeeting is Json {
  prospect: Prospect,
  contact: Name,
  host: Text,
  start: Start,
  minutes: Minutes = slots.usual_minutes,
  from: Moment?,
}

fn book(caller: SignedIn<Text>, request: Request, sent: NewMeeting) -> Response {
  database.write(request, caller, (state, tx) => {
    company = prospects.find_or_add(edit state, sent.prospect, tx.new_id())
    choice = Choice {
      wish: Wish(sent.from, sent.minutes, tx.now),
      host: sent.host,
      start: sent.start,
    }

    meeting = booking.new_meeting(state, company, sent.contact, choice, tx.user_id, tx.now)
    id = tx.new_id()
    state.meetings.insert(id, meeting)
    Created(view(id, meeting)).respond()
  })
}
