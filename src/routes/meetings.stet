// The routes for meetings.
import error
import format { Flat }
import json { Json }
import server/http { Created, Reply, Request, Response, SignedIn }
import server/verbs { Verbs }
import ../booking { Choice }
import ../fields
import ../meetings { UnrelatedIds, Meeting, Status }
import ../names { NewName }
import ../offers { Offer, Wish }
import ../ownership
import ../prospects { Prospect }
import ../rivals
import ../slots { Minutes, Start }
import ../state { State, database }
import ./limits
import ./paging { Listing, PageSize, listing }

pub fn add_routes(edit router: http.Router<Text>) {
  router.read("GET /meetings", list)
  router.read("GET /meetings/:id", show)
  router.read("GET /meetings/:id/offer", offer_new_time)
  router.with(limits.for_rivals, group => group.write("POST /meetings", book))
  router.write("POST /meetings/:id/reschedule", reschedule)
  router.write("POST /meetings/:id/cancel", cancel)
}

data MeetingView is Json { id: Text, status: Status, meeting: Flat<Meeting> }

fn view(state: State, id: Str, meeting: Meeting, now: Moment) -> MeetingView {
  MeetingView { id, status: meeting.status(state, now), meeting: Flat(meeting) }
}

data Search is http.Query {
  from: Moment?,
  owner: Text?,
  host: Text?,
  status: Status?,
  cursor: Text = "",
  limit: PageSize = 50,
}

fn list(_: SignedIn<Text>, request: Request, search: Search) -> Listing<MeetingView> {
  now = Clock.now()
  database.read(request, state => {
    rows = state.meetings.all_by(it => it.start).from(search.from else now)
    listing(rows.page<MeetingView>(search.cursor, search.limit, (id, meeting) => {
      if search.owner is some(owner) and owner != meeting.ownership.owner { return none }
      if search.host is some(host) and host != meeting.host { return none }
      if search.status is some(status) and status != meeting.status(state, now) { return none }
      view(state, id, meeting, now)
    }))
  })
}

fn show(_: SignedIn<Text>, id: Str) -> MeetingView {
  state = database.state()
  view(state, id, error.found(state.meetings.get(id)), Clock.now())
}

// The host is sent so that the customer never meets someone other than whom they were offered.
data NewMeeting is Json {
  prospect: Prospect,
  contact: NewName,
  host: Text,
  start: Start,
  minutes: Minutes = slots.usual_minutes,
  from: Moment?,
  unrelated_to: UnrelatedIds = [],
}

fn book(caller: SignedIn<Text>, request: Request, sent: NewMeeting) -> Response {
  database.write(request, caller, (state, tx) => {
    for index, other in sent.unrelated_to {
      fields.check_company_id(state, "unrelated_to[{index}]", other)
    }

    before = copy state
    company = prospects.find_or_add(edit state, sent.prospect, tx.new_id())
    choice = Choice {
      wish: Wish(sent.from, sent.minutes, tx.now),
      host: sent.host,
      start: sent.start,
    }

    meeting = booking.new_meeting(
      state, company, sent.contact, sent.unrelated_to, choice, tx.user_id, tx.now,
    )
    id = tx.new_id()
    state.meetings.insert(id, meeting)
    rivals.refuse_unanswered(before, state, meeting)
    Created(view(state, id, meeting, tx.now)).respond()
  })
}

fn upcoming(state: State, id: Str, now: Moment) -> Meeting {
  meeting = error.found(state.meetings.get(id))
  if not meeting.is_upcoming(now) {
    fail error.conflict("the meeting has started or was canceled", code: "not_upcoming")
  }

  meeting
}

data NewTimeInquiry is http.Query { from: Moment?, limit: PageSize = 50 }

fn offer_new_time(_: SignedIn<Text>, request: Request, id: Str, inquiry: NewTimeInquiry) -> Offer {
  now = Clock.now()
  database.read(request, state => {
    meeting = upcoming(state, id, now)
    var others = copy state

    // allow(lost-edit): this is a dry run, in which the meeting has given up its old time.
    others.meetings.remove(id)
    wish = Wish(inquiry.from, meeting.slot.minutes, now)
    offers.offer(others, ownership.required(state, meeting.company).owner, wish, inquiry.limit)
  })
}

data NewTime is Json { host: Text, start: Start, from: Moment? }

fn reschedule(caller: SignedIn<Text>, request: Request, id: Str, sent: NewTime) -> Response {
  database.write(request, caller, (state, tx) => {
    var meeting = upcoming(state, id, tx.now)
    wish = Wish(sent.from, meeting.slot.minutes, tx.now)
    choice = Choice { wish, host: sent.host, start: sent.start }
    state.meetings.remove(id)
    booking.reschedule(state, edit meeting, choice, tx.user_id, tx.now)
    state.meetings.insert(id, meeting)
    http.json_of(200, view(state, id, meeting, tx.now))
  })
}

fn cancel(caller: SignedIn<Text>, request: Request, id: Str) -> Response {
  database.write(request, caller, (state, tx) => {
    var meeting = upcoming(state, id, tx.now)
    meeting.canceled_by = tx.user_id
    state.meetings.put(id, meeting)
    http.json_of(200, view(state, id, meeting, tx.now))
  })
}
