// Meetings. The owner is whose account it is, and the host is who attends.
import json { Json }
import server/store
import ./calendar { Calendar }
import ./names { Name }
import ./ownership { Ownership }
import ./reps
import ./slots { Quarter, Slot }
import ./state { State }

// A former owner or deputy holds on to a promised time that the account's new owner can't make.
pub table HostRole | is_former: Bool | is_deputy: Bool {
  owner            | false           | false
  deputy           | false           | true
  former_owner     | true            | false
  former_deputy    | true            | true
}

pub fn HostRole.former(self) -> HostRole {
  if @is_deputy { :former_deputy } else { :former_owner }
}

// A time that was promised, and who agreed another with the customer.
pub data Rescheduling { previous: Slot, user: Text, at: Moment }

// A booking's `unrelated_to`, which lists the companies that its customer isn't related to.
pub type UnrelatedIds = List<Text> where it.size <= 10, "must have at most ten ids"

pub data Meeting is Json {
  company: Text,
  contact: Name,
  slot: Slot,
  ownership: Ownership,
  host: Text,
  host_role: HostRole,
  booked_by: Text,
  reschedulings: List<Rescheduling> = [],
  canceled_by: Text? = none,
  unrelated_to: UnrelatedIds = [],
} where (host == ownership.owner) == (host_role is :owner)

pub fn Meeting.is_upcoming(self, now: Moment) -> Bool { @canceled_by is none and now < @slot.start }

// Unless it's rescheduled, a meeting passes to its owner or stays with its host. One that stays
// also remembers whether that host came as a deputy, which deputies.stet relies on.
pub fn Meeting.may_pass_to(self, owner: Str, host: Str, host_role: HostRole) -> Bool {
  is_handed_over = @host_role.is_former or owner != @ownership.owner
  host == owner
    or (host == @host
      and host_role.is_former == is_handed_over
      and host_role.is_deputy == @host_role.is_deputy)
}

pub type Status = booked | needs_rescheduling | past | canceled
pub Status is Json

// Whether a representative's saved hours cover all of a slot, and no absence of theirs touches it.
spec fn is_at_work(state: State, id: Str, slot: Slot) -> Bool {
  rep = state.reps.row(id) else return false
  zone = reps.zones.get(rep.time_zone) else return false
  absences = state.absences.all().under(id).values()
  Calendar { zone, hours: rep.hours, absences }.has_room(slot)
}

// This isn't stored, so that it follows the clock, and the host's absences and hours.
pub fn Meeting.status(self, state: State, now: Moment) -> Status {
  // A meeting that waits for its new owner never looks settled.
  claim if @is_upcoming(now) and @host_role.is_former { result is :needs_rescheduling }

  // Nor does one that nobody would attend, and no other is marked.
  claim if @is_upcoming(now) and not @host_role.is_former {
    result == if is_at_work(state, @host, @slot) { Status.booked } else { :needs_rescheduling }
  }

  if @canceled_by is not none { return :canceled }
  if @slot.start <= now { return :past }
  is_host_away = state.absences.all().under(@host).any(row => row.value().overlaps(@slot))
  if is_host_away or @host_role.is_former { return :needs_rescheduling }
  is_host_working = reps.stored(state.reps, @host).empty_calendar().is_free(@slot)
  if is_host_working { :booked } else { :needs_rescheduling }
}

pub data MeetingIndexes {
  busy: store.Index<(Text, Quarter)>,
  start: store.Index<Moment>,
  uncanceled_start: store.Index<Moment>,
  company_and_start: store.Index<(Text, Moment)>,
  host_and_start: store.Index<(Text, Moment)>,
  company_and_deputy: store.Index<(Text, Text)>,
}

pub MeetingIndexes is store.Indexes<Text, Meeting> {
  fn add_keys(edit self, _id: Text, meeting: Meeting) {
    @start.add(meeting.slot.start)
    if meeting.canceled_by is not none { return }

    @uncanceled_start.add(meeting.slot.start)
    @company_and_start.add((meeting.company, meeting.slot.start))
    @host_and_start.add((meeting.host, meeting.slot.start))
    if meeting.host_role.is_deputy { @company_and_deputy.add((meeting.company, meeting.host)) }

    // This makes the store refuse any change that would book someone twice.
    for quarter in meeting.slot.quarters() { @busy.add_unique((meeting.host, quarter)) }
  }
}

pub type Meetings = store.Table<Text, Meeting, store.InMemory, MeetingIndexes>

pub fn upcoming(meetings: Meetings, now: Moment) -> List<Text> {
  meetings.all_by(it => it.uncanceled_start).after(now).keys()
}

// Returns the ids of the companies that have an upcoming meeting.
pub fn companies_to_meet(meetings: Meetings, now: Moment) -> Set<Text> {
  Set.of(meetings.all_by(it => it.uncanceled_start).after(now).map(row => row.value().company))
}

pub fn upcoming_with(meetings: Meetings, company: Str, now: Moment) -> List<Text> {
  meetings.all_by(it => it.company_and_start).under(company).after((company, now)).keys()
}

// Returns the quarters taken by each of a host's meetings that could overlap this period.
pub fn booked_quarters(meetings: Meetings, host: Str, from: Moment, until: Moment) -> Set<Quarter> {
  var booked = Set<Quarter>()
  earliest = from - 1m * slots.max_minutes
  for row in meetings.all_by(it => it.host_and_start).from((host, earliest)).before((host, until)) {
    booked.extend(row.value().slot.quarters())
  }

  booked
}
