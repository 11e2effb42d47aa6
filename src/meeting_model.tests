// A plain model of the meetings, and of what a handover may do to them. Everyone in it has the same
// working hours, so a time that suits one person's hours suits all.
import ./account_model { Accounts, Firm, Person }

pub data Period { start: Moment, end: Moment }

fn Period.overlaps(self, other: Period) -> Bool { max(@start, other.start) < min(@end, other.end) }

pub data Promise {
  id: Text,
  firm: Firm,
  booked_in_step: Int,
  period: Period,
  owner: Person,
  rule: Text,
  host: Person,
  is_cover: Bool,
  is_marked: Bool = false,
  is_canceled: Bool = false,
  earlier_starts: List<Moment> = [],
}

pub fn Promise.host_role(self) -> Text {
  (if @is_marked { "former_" } else { "" }) + (if @is_cover { "deputy" } else { "owner" })
}

pub data Diary {
  now: Moment,
  meetings: List<Promise> = [],
  absences: List<(Text, Person, Period)> = [],
}

pub fn Diary.is_upcoming(self, meeting: Promise) -> Bool {
  not meeting.is_canceled and meeting.period.start > @now
}

fn Diary.is_away(self, person: Person, period: Period) -> Bool {
  @absences.any(((_, who, away)) => who == person and away.overlaps(period))
}

pub fn Diary.can_host(self, person: Person, meeting: Promise) -> Bool {
  not @is_away(person, meeting.period) and not @meetings.any(it => {
    it.id != meeting.id
      and not it.is_canceled
      and it.host == person
      and it.period.overlaps(meeting.period)
  })
}

pub fn Diary.status(self, meeting: Promise) -> Text {
  if meeting.is_canceled { return "canceled" }
  if meeting.period.start <= @now { return "past" }
  if meeting.is_marked or @is_away(meeting.host, meeting.period) {
    "needs_rescheduling"
  } else {
    "booked"
  }
}

// Returns whether someone would gain a firm that they covered, thanks to deals opened since.
pub fn Diary.is_takeover(self, before: Accounts, after: Accounts) -> Bool {
  @meetings.any((Promise { firm, host, booked_in_step, is_cover, is_canceled, .. }) => {
    fair = after.deals.filter(it => it.rep != host or it.opened_in_step < booked_in_step)
    is_cover
      and not is_canceled
      and after.owner(firm) == host
      and before.owner(firm) != host
      and Accounts { ..after, deals: fair }.owner(firm) != host
  })
}

// Hands over the upcoming meetings with these firms. Meetings can compete for a new owner's time,
// so this takes the hosts that the server chose, and expects each choice to be justified.
pub fn Diary.hand_over(edit self, accounts: Accounts, firms: [Firm], hosts: Map<Text, Text>) {
  var wanted = List<Promise>()
  for index in 0..@meetings.size {
    if not @is_upcoming(@meetings[index]) or not firms.has(@meetings[index].firm) { continue }
    edit meeting = @meetings[index]
    (owner, rule) = accounts.ownership(meeting.firm)
    meeting.rule = rule
    if owner == meeting.owner and not meeting.is_marked { continue }

    was_elsewhere = meeting.host != owner
    if hosts.get(meeting.id) == owner.name { meeting.host = owner }
    is_marked = meeting.host != owner
    meeting = Promise { ..meeting, owner, is_marked, is_cover: meeting.is_cover and is_marked }
    if was_elsewhere { wanted.push(meeting) }
  }

  for meeting in wanted {
    expect meeting.is_marked != @can_host(meeting.owner, meeting)
  }
}
