// A plain model of the meetings, and of what a handover may do to them.
import ./account_model { Accounts, Firm, Person }
import ./samples { at }

pub data Period { start: Moment, end: Moment }

fn Period.overlaps(self, other: Period) -> Bool { max(@start, other.start) < min(@end, other.end) }

// Hours that begin on the first `days` days of the week. Times are minutes since local midnight.
pub table Schedule | zone: Str      | offset: Int | days: Int | start: Int | length: Int {
  office           | "UTC"          | 0           | 5         | 540        | 480
  late_start       | "UTC"          | 0           | 5         | 560        | 460
  early_finish     | "UTC"          | 0           | 5         | 525        | 85
  mondays          | "UTC"          | 0           | 1         | 540        | 480
  kolkata          | "Asia/Kolkata" | 330         | 5         | 540        | 480
  tokyo_nights     | "Asia/Tokyo"   | 540         | 6         | 1_110      | 600
}

pub fn Schedule.json(self) -> Text {
  days = ["mon", "tue", "wed", "thu", "fri", "sat", "sun"][..@days].map(day => "\"{day}\"")
  times =
    [@start, @start + @length].map(it => "{(it / 60 % 24).zero_pad(2)}:{(it % 60).zero_pad(2)}")
  "[\{\"days\":[{days.join(",")}],\"start\":\"{times[0]}\",\"end\":\"{times[1]}\"\}]"
}

fn Schedule.covers(self, period: Period) -> Bool {
  since_first_shift = (period.start - at("03-01T00:00")).seconds() / 60 + @offset - @start
  minutes = (period.end - period.start).seconds() / 60
  since_first_shift.floor_div(24 * 60).floor_mod(7) < @days
    and since_first_shift.floor_mod(24 * 60) + minutes <= @length
}

pub data Promise {
  id: Text,
  firm: Firm,
  booked_in_step: Int,
  period: Period,
  owner: Person,
  rule: Text,
  host: Person,
  is_cover: Bool,
  is_marked: Bool = false,
  is_canceled: Bool = false,
  earlier_starts: List<Moment> = [],
}

pub fn Promise.host_role(self) -> Text {
  (if @is_marked { "former_" } else { "" }) + (if @is_cover { "deputy" } else { "owner" })
}

pub data Diary {
  now: Moment,
  meetings: List<Promise> = [],
  absences: List<(Text, Person, Period)> = [],
  schedules: List<Schedule> = [:office, :office, :office],  // by Person
}

pub fn Diary.is_upcoming(self, meeting: Promise) -> Bool {
  not meeting.is_canceled and meeting.period.start > @now
}

fn Diary.is_at_work(self, person: Person, period: Period) -> Bool {
  @schedules[Int(person)].covers(period)
    and not @absences.any(((_, who, away)) => who == person and away.overlaps(period))
}

pub fn Diary.can_host(self, person: Person, meeting: Promise) -> Bool {
  @is_at_work(person, meeting.period) and not @meetings.any(it => {
    it.id != meeting.id
      and not it.is_canceled
      and it.host == person
      and it.period.overlaps(meeting.period)
  })
}

pub fn Diary.status(self, meeting: Promise) -> Text {
  if meeting.is_canceled { return "canceled" }
  if meeting.period.start <= @now { return "past" }
  if meeting.is_marked or not @is_at_work(meeting.host, meeting.period) {
    "needs_rescheduling"
  } else {
    "booked"
  }
}

// Returns the covered meetings whose hosts would gain the firm, thanks to deals they got since.
pub fn Diary.taken_over(self, before: Accounts, after: Accounts) -> List<Promise> {
  @meetings.filter((Promise { firm, host, booked_in_step, is_cover, is_canceled, .. }) => {
    fair = after.deals.filter(it => it.rep != host or it.given_in_step < booked_in_step)
    is_cover
      and not is_canceled
      and after.owner(firm) == host
      and before.owner(firm) != host
      and Accounts { ..after, deals: fair }.owner(firm) != host
  })
}

// Hands over the upcoming meetings with these firms. Meetings can compete for a new owner's time,
// so this takes the hosts that the server chose, and expects each choice to be justified.
pub fn Diary.hand_over(edit self, accounts: Accounts, firms: [Firm], hosts: Map<Text, Text>) {
  var wanted = List<Promise>()
  for index in 0..@meetings.size {
    if not @is_upcoming(@meetings[index]) or not firms.has(@meetings[index].firm) { continue }
    edit meeting = @meetings[index]
    (owner, rule) = accounts.ownership(meeting.firm)
    meeting.rule = rule
    if owner == meeting.owner and not meeting.is_marked { continue }

    was_elsewhere = meeting.host != owner
    if hosts.get(meeting.id) == owner.name { meeting.host = owner }
    is_marked = meeting.host != owner
    meeting = Promise { ..meeting, owner, is_marked, is_cover: meeting.is_cover and is_marked }
    if was_elsewhere { wanted.push(meeting) }
  }

  for meeting in wanted {
    expect meeting.is_marked != @can_host(meeting.owner, meeting)
  }
}
