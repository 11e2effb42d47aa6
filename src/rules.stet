// The condition of each rule in `State.rules`, in the same order. That function gives each rule's
// words, and says whether it's proved. The proved ones are inline, which keeps their proofs short.
//
// `old_row` is none for a row that a change adds, and `new_row` is none for one that it removes.
import server/store
import ./companies { Family }
import ./deals { Deal }
import ./deputies
import ./meetings { Meeting, Rescheduling }
import ./names
import ./ownership
import ./rivals
import ./roles { Role }
import ./state { State }

// Who may make a change

pub fn may_change_ownership(before: State, after: State, rank: Int) -> Bool {
  rank >= Role.manager.rank
    or (are_owners_unchanged(before, after) and is_unchanged(before.reps, after.reps))
}

pub fn may_change_rulings(before: State, after: State, rank: Int) -> Bool {
  rank >= Role.manager.rank or is_unchanged(before.rulings, after.rulings)
}

// Changes that leave meetings alone

pub inline fn is_rep_change_apart(before: State, after: State) -> Bool {
  is_unchanged(before.reps, after.reps) or are_meetings_and_owners_unchanged(before, after)
}

pub inline fn is_ruling_apart(before: State, after: State) -> Bool {
  is_unchanged(before.rulings, after.rulings) or are_meetings_and_owners_unchanged(before, after)
}

pub inline fn is_domain_change_apart(before: State, after: State) -> Bool {
  are_only_domains_edited = after.companies.all_changes(before.companies, (_, old_row, new_row) => {
    earlier = old_row else return false
    company = new_row else return false
    company.is_same_but_for_domains(earlier)
  })

  is_unchanged(before.companies, after.companies)
    or not are_only_domains_edited
    or is_unchanged(before.meetings, after.meetings)
}

// Deals, and the other records that stay

// A deal that was reopened or moved to another company would outrank later ones by its age.
pub inline fn are_records_kept(before: State, after: State) -> Bool {
  after.reps.all_changes(before.reps, (_, _, new_row) => new_row is not none)
    and after.companies.all_changes(before.companies, (_, _, new_row) => new_row is not none)
    and after.deals.all_changes(before.deals, (_, old_row, new_row) => {
      deal = new_row else return false
      earlier = old_row else return true
      earlier == Deal { ..deal, closed_at: none } or is_passed_on(earlier, deal)
    })
}

fn is_passed_on(earlier: Deal, deal: Deal) -> Bool {
  earlier.closed_at is none
    and deal.rep != earlier.rep
    and deal == Deal { ..earlier, rep: deal.rep, pass_id: deal.pass_id }
}

// `is_free_of_takeovers` relies on this, to tell whether a cover or a pass came first.
pub fn are_passes_in_order(before: State, after: State) -> Bool {
  after.deals.all_changes(before.deals, (id, old_row, new_row) => {
    not is_rep_changed(old_row, new_row)
      or before.meetings.all().after(deals.held_since(after.deals, id)).count() == 0
  })
}

pub inline fn are_passes_alone(before: State, after: State) -> Bool {
  after.deals.all_changes(before.deals, (id, old_row, new_row) => {
    not is_rep_changed(old_row, new_row)
      or (is_unchanged(before.companies, after.companies)
        and is_unchanged(before.plans, after.plans)
        and after.deals.all_changes(before.deals, (changed, _, _) => changed == id))
  })
}

pub fn are_passes_within_family(before: State, after: State) -> Bool {
  after.deals.all_changes(before.deals, (_, old_row, new_row) => {
    deal = new_row else return true
    if not is_rep_changed(old_row, new_row) { return true }
    members = Set.of(companies.family_of(after.companies, deal.company).members)
    after.meetings.all_old_rows(before.meetings, it => members.has(it.company))
  })
}

fn is_rep_changed(old_row: Deal?, new_row: Deal?) -> Bool {
  old_row is some(earlier) and new_row is some(deal) and deal.rep != earlier.rep
}

// Meetings

pub inline fn are_new_times_recorded(before: State, after: State, user: Str, now: Moment) -> Bool {
  after.meetings.all_changes(before.meetings, (_, old_row, new_row) => {
    promised = old_row else return true
    meeting = new_row else return false
    is_time_accounted_for(promised, meeting, user, now)
  })
}

// Either the time and its records are as they were, or one record of the old time follows the rest.
fn is_time_accounted_for(promised: Meeting, meeting: Meeting, user: Str, now: Moment) -> Bool {
  if meeting.reschedulings == promised.reschedulings { return meeting.slot == promised.slot }
  meeting.reschedulings
      == promised.reschedulings + [Rescheduling { previous: promised.slot, user, at: now }]
    and meeting.slot.minutes == promised.slot.minutes
}

pub inline fn are_marks_kept(before: State, after: State) -> Bool {
  after.meetings.all_changes(before.meetings, (_, old_row, new_row) => {
    earlier = old_row else return true
    meeting = new_row else return false
    is_rescheduled = meeting.reschedulings.size > earlier.reschedulings.size
    is_rescheduled or earlier.may_pass_to(meeting.ownership.owner, meeting.host, meeting.host_role)
  })
}

pub fn is_history_kept(before: State, after: State, now: Moment) -> Bool {
  after.meetings.all_old_rows(before.meetings, it => it.is_upcoming(now))
}

pub inline fn are_meetings_only_reassigned(before: State, after: State) -> Bool {
  after.meetings.all_changes(before.meetings, (_, old_row, new_row) => {
    earlier = old_row else return false
    meeting = new_row else return false
    Meeting { host, host_role, .. } = meeting
    meeting == Meeting { ..earlier, ownership: meeting.ownership, host, host_role }
  })
}

pub inline fn are_rivals_answered(before: State, after: State) -> Bool {
  after.meetings.all_changes(before.meetings, (_, old_row, new_row) => {
    meeting = new_row else return false
    earlier = old_row else return rivals.first_unanswered(before, after, meeting) is none
    meeting.unrelated_to == earlier.unrelated_to
  })
}

// Names

pub fn are_names_unshared(before: State, after: State) -> Bool {
  after.companies.all_changes(before.companies, (id, _, _) => {
    not companies.takes_used_name(before.companies, after.companies, id)
  })
}

pub fn are_new_names_visible(before: State, after: State) -> Bool {
  after.reps.all_new_values(before.reps, it => it.name, it => names.is_visible(it))
    and after.deals.all_new_values(before.deals, it => it.title, it => names.is_visible(it))
    and after.meetings.all_new_values(before.meetings, it => it.contact, it => names.is_visible(it))
    and after.companies.all_new_values(before.companies, it => it.name, it => names.is_visible(it))
    and after.companies.all_changes(before.companies, (_, old_row, new_row) => {
      company = new_row else return true
      company.aliases.all(
        it => names.is_visible(it) or (old_row is some(had) and had.aliases.has(it))
      )
    })
    and after.plans.all_changes(before.plans, (_, _, new_row) => {
      plan = new_row else return true
      plan.find_new_invisible(before.plans) is none
    })
}

// Owners

pub fn is_free_of_takeovers(before: State, after: State, families: [Family]) -> Bool {
  families.all(family => deputies.takeover(before, after, family) is none)
}

pub fn are_rightfully_owned(before: State, after: State, families: [Family], now: Moment) -> Bool {
  var owners = ownership.Lookup(after)
  for id in meetings_at_stake(before, after, families, now) {
    meeting = after.meetings.get(id) else return false
    if meeting.is_upcoming(now) and meeting.ownership != owners.of_company(after, meeting.company) {
      return false
    }
  }

  true
}

// Returns the meetings that a change edits, or whose rightful owner it could affect.
fn meetings_at_stake(before: State, after: State, families: [Family], now: Moment) -> List<Text> {
  var ids = Set.of(changed_keys(before.meetings, after.meetings))
  if not is_unchanged(before.plans, after.plans) {
    ids.extend(meetings.upcoming(after.meetings, now))
  }

  for company in families.flat_map(it => it.members) {
    ids.extend(meetings.upcoming_with(after.meetings, company, now))
  }

  ids.keys()
}

// Returns the families whose owner could be affected by what a change does to companies and deals,
// including what's left of any that a company has left.
pub fn families_at_stake(before: State, after: State) -> List<Family> {
  edited = changed_keys(before.companies, after.companies).filter(id => {
    earlier = before.companies.get(id) else return false
    not earlier.is_same_but_for_domains(companies.stored(after.companies, id))
  })

  old_heads = edited.map(id => companies.head_of(before.companies, id))
  changed_deals = after.deals.get_all(changed_keys(before.deals, after.deals))
  dealt_with = changed_deals.map(((_, deal)) => deal.company)
  companies.families_of(after.companies, edited + old_heads + dealt_with)
}

// Comparing two states

inline fn are_meetings_and_owners_unchanged(before: State, after: State) -> Bool {
  is_unchanged(before.meetings, after.meetings) and are_owners_unchanged(before, after)
}

// Companies may be added, as by a booking, since that changes no other's owner.
pub inline fn are_owners_unchanged(before: State, after: State) -> Bool {
  is_unchanged(before.plans, after.plans)
    and is_unchanged(before.deals, after.deals)
    and after.companies.all_old_rows(before.companies, _ => false)
}

inline fn is_unchanged<K: store.SavedKey, V: Copy + Owned + Equal, By: store.Indexes<K, V>>(
  before: store.Table<K, V, store.InMemory, By>,
  after: store.Table<K, V, store.InMemory, By>,
) -> Bool {
  after.all_changes(before, (_, _, _) => false)
}

fn changed_keys<V: Copy + Owned + Equal, By: store.Indexes<Text, V>>(
  before: store.Table<Text, V, store.InMemory, By>,
  after: store.Table<Text, V, store.InMemory, By>,
) -> List<Text> {
  var keys = List<Text>()
  _ = after.all_changes(before, (key, _, _) => {
    keys.push(key)
    true
  })

  keys
}
