// The stored data, and the rules that every change to it has to pass.
import server/saved_state { Tx }
import server/store
import ./admins
import ./calendar { Absence }
import ./companies { Companies, Family }
import ./deals { Deal, Deals }
import ./deputies
import ./meetings { Meeting, Meetings, Rescheduling }
import ./names
import ./ownership
import ./reps { Reps }
import ./rivals
import ./roles { Role }
import ./rulings { Rulings }
import ./territories { Plan, Plans }

pub type State {
  pub reps: Reps = store.Table.new(max_rows: 5_000),
  pub absences: store.Table<(Text, Text), Absence> = store.Table(),  // by representative and id
  pub companies: Companies = store.Table.new(max_rows: 100_000),
  pub plans: Plans = store.Table(),  // by version, from 1
  pub deals: Deals = store.Table(),
  pub meetings: Meetings = store.Table(),
  pub rulings: Rulings = store.Table(),
  pub admins: admins.Places = store.Table(),
}

pub State is store.Tables

pub const database = saved_state.Database<State>.new()

// Returns the territory plan in force.
pub fn State.plan(self) -> Plan? { @plans.get(@plans.size()) }

pub State is saved_state.Stored {
  keeps_members = true

  // This runs after every change, whichever route made it. If a rule is broken, nothing is saved.
  fn rules(before: State, after: State, edit tx: Tx) {
    // A new table won't compile until it's listed here.
    State {
      reps: _,
      absences: _,
      companies: _,
      plans: _,
      deals: _,
      meetings: _,
      rulings: _,
      admins: _,
    } = after

    are_owners_unchanged = after.plans.all_changes(before.plans, (_, _, _) => false)
      and after.deals.all_changes(before.deals, (_, _, _) => false)
      and after.companies.all_old_rows(before.companies, _ => false)
    are_reps_unchanged = after.reps.all_changes(before.reps, (_, _, _) => false)
    is_allowed = tx.role >= Role.manager.rank or (are_owners_unchanged and are_reps_unchanged)
    tx.guard_rule("only managers change what decides ownership", is_allowed)

    are_rulings_unchanged = after.rulings.all_changes(before.rulings, (_, _, _) => false)
    tx.guard_rule(
      "only managers change rulings",
      tx.role >= Role.manager.rank or are_rulings_unchanged,
    )

    are_meetings_unchanged = after.meetings.all_changes(before.meetings, (_, _, _) => false)
    kept_reps_apart = tx.keeps_rule(
      "a change to a representative changes no meeting, and no account's owner",
      are_reps_unchanged or (are_meetings_unchanged and are_owners_unchanged),
    )
    proved require kept_reps_apart

    kept_rulings_apart = tx.keeps_rule(
      "a ruling changes no meeting, and no account's owner",
      are_rulings_unchanged or (are_meetings_unchanged and are_owners_unchanged),
    )
    proved require kept_rulings_apart

    are_companies_unchanged = after.companies.all_changes(before.companies, (_, _, _) => false)
    are_only_domains_edited = after.companies.all_changes(before.companies, (_, was, now) => {
      earlier = was else return false
      company = now else return false
      company.is_same_but_for_domains(earlier)
    })

    kept_domains_apart = tx.keeps_rule(
      "a change of domains alone changes no meeting",
      are_companies_unchanged or not are_only_domains_edited or are_meetings_unchanged,
    )
    proved require kept_domains_apart

    are_only_reassigned = after.meetings.all_changes(before.meetings, (_, was, now) => {
      earlier = was else return false
      meeting = now else return false
      Meeting { host, host_role, .. } = meeting
      meeting == Meeting { ..earlier, ownership: meeting.ownership, host, host_role }
    })

    kept_apart = tx.keeps_rule(
      "a change of ownership changes nothing of a meeting but its owner, rule and host",
      are_owners_unchanged or are_only_reassigned,
    )
    proved require kept_apart

    are_new_times_recorded = after.meetings.all_changes(before.meetings, (_, was, now) => {
      promised = was else return true
      meeting = now else return false
      is_time_accounted_for(promised, meeting, tx.user_id, tx.now)
    })

    kept_promises = tx.keeps_rule(
      "a promised time changes only by a recorded rescheduling",
      are_new_times_recorded,
    )
    proved require kept_promises

    are_marks_kept = after.meetings.all_changes(before.meetings, (_, was, now) => {
      earlier = was else return true
      meeting = now else return false
      is_rescheduled = meeting.reschedulings.size > earlier.reschedulings.size
      is_rescheduled
        or earlier.may_pass_to(meeting.ownership.owner, meeting.host, meeting.host_role)
    })

    kept_marks = tx.keeps_rule(
      "a meeting that's handed over is marked until its owner hosts it or it's rescheduled",
      are_marks_kept,
    )
    proved require kept_marks

    // A deal that was reopened or moved to another company would outrank later ones by its age.
    are_records_kept = after.reps.all_changes(before.reps, (_, _, now) => now is not none)
      and after.companies.all_changes(before.companies, (_, _, now) => now is not none)
      and after.deals.all_changes(before.deals, (_, was, now) => {
        deal = now else return false
        earlier = was else return true
        earlier == Deal { ..deal, closed_at: none } or is_passed_on(earlier, deal)
      })

    kept_records = tx.keeps_rule(
      "representatives and companies stay, and an open deal only closes or passes",
      are_records_kept,
    )
    proved require kept_records

    // The rule about deputies relies on this, to tell whether a cover or a pass came first.
    are_passes_in_order = after.deals.all_changes(before.deals, (id, was, now) => {
      not is_rep_changed(was, now)
        or before.meetings.all().after(deals.held_since(after.deals, id)).count() == 0
    })

    tx.guard_rule("a pass is recorded as later than every booking so far", are_passes_in_order)

    are_passes_alone = after.deals.all_changes(before.deals, (id, was, now) => {
      not is_rep_changed(was, now)
        or (are_companies_unchanged
          and after.plans.all_changes(before.plans, (_, _, _) => false)
          and after.deals.all_changes(before.deals, (changed, _, _) => changed == id))
    })

    kept_passes_alone =
      tx.keeps_rule("passing a deal changes no other deal, company or territory", are_passes_alone)
    proved require kept_passes_alone

    are_passes_confined = after.deals.all_changes(before.deals, (_, was, now) => {
      deal = now else return true
      if not is_rep_changed(was, now) { return true }
      members = Set.of(companies.family_of(after.companies, deal.company).members)
      after.meetings.all_old_rows(before.meetings, it => members.has(it.company))
    })

    tx.guard_rule("passing a deal changes no other family's meetings", are_passes_confined)

    are_names_unshared = after.companies.all_changes(before.companies, (id, _, _) => {
      not companies.takes_used_name(before.companies, after.companies, id)
    })

    tx.guard_rule("no company is given another's name", are_names_unshared)

    tx.guard_rule("nothing is given an invisible name", are_new_names_visible(before, after))

    is_history_kept = after.meetings.all_old_rows(before.meetings, it => it.is_upcoming(tx.now))
    tx.guard_rule("a past or canceled meeting never changes", is_history_kept)

    // A handover books nothing and changes no answer.
    are_rivals_answered = are_only_reassigned
      or after.meetings.all_changes(before.meetings, (_, was, now) => {
        meeting = now else return false
        earlier = was else return rivals.first_unanswered(before, after, meeting) is none
        meeting.unrelated_to == earlier.unrelated_to
      })

    kept_answers = tx.keeps_rule(
      "a new customer's meeting answers for each listed rival, and keeps that answer",
      are_rivals_answered,
    )
    proved require kept_answers

    affected = families_at_stake(before, after)
    tx.guard_rule(
      "a deputy never acquires an account by a deal that they got after covering",
      affected.all(family => deputies.takeover(before, after, family) is none),
    )

    tx.guard_rule(
      "every upcoming meeting has its rightful owner and rule",
      are_rightfully_owned(after, meetings_at_stake(before, after, affected, tx.now), tx.now),
    )
  }
}

// Either the time and its records are as they were, or one record of the old time follows the rest.
fn is_time_accounted_for(promised: Meeting, meeting: Meeting, user: Str, now: Moment) -> Bool {
  if meeting.reschedulings == promised.reschedulings { return meeting.slot == promised.slot }
  meeting.reschedulings
      == promised.reschedulings + [Rescheduling { previous: promised.slot, user, at: now }]
    and meeting.slot.minutes == promised.slot.minutes
}

fn is_rep_changed(was: Deal?, now: Deal?) -> Bool {
  was is some(earlier) and now is some(deal) and deal.rep != earlier.rep
}

fn is_passed_on(earlier: Deal, deal: Deal) -> Bool {
  earlier.closed_at is none
    and deal.rep != earlier.rep
    and deal == Deal { ..earlier, rep: deal.rep, pass_id: deal.pass_id }
}

fn are_new_names_visible(before: State, after: State) -> Bool {
  after.reps.all_new_values(before.reps, it => it.name, it => names.is_visible(it))
    and after.deals.all_new_values(before.deals, it => it.title, it => names.is_visible(it))
    and after.meetings.all_new_values(before.meetings, it => it.contact, it => names.is_visible(it))
    and after.companies.all_new_values(before.companies, it => it.name, it => names.is_visible(it))
    and after.companies.all_changes(before.companies, (_, was, now) => {
      company = now else return true
      company.aliases.all(it => names.is_visible(it) or (was is some(had) and had.aliases.has(it)))
    })
    and after.plans.all_changes(before.plans, (_, _, now) => {
      plan = now else return true
      plan.find_new_invisible(before.plans) is none
    })
}

fn are_rightfully_owned(state: State, ids: [Text], now: Moment) -> Bool {
  var owners = ownership.Lookup(state)
  for id in ids {
    meeting = state.meetings.get(id) else return false
    if meeting.is_upcoming(now) and meeting.ownership != owners.of_company(state, meeting.company) {
      return false
    }
  }

  true
}

// Returns the meetings that a change edits, or whose rightful owner it could affect.
fn meetings_at_stake(before: State, after: State, families: [Family], now: Moment) -> List<Text> {
  var ids = Set.of(changed_keys(before.meetings, after.meetings))
  if not after.plans.all_changes(before.plans, (_, _, _) => false) {
    ids.extend(meetings.upcoming(after.meetings, now))
  }

  for company in families.flat_map(it => it.members) {
    ids.extend(meetings.upcoming_with(after.meetings, company, now))
  }

  ids.keys()
}

// Returns the families whose owner could be affected by what a change does to companies and deals,
// including what's left of any that a company has left.
fn families_at_stake(before: State, after: State) -> List<Family> {
  edited = changed_keys(before.companies, after.companies).filter(id => {
    earlier = before.companies.get(id) else return false
    not earlier.is_same_but_for_domains(companies.stored(after.companies, id))
  })

  old_heads = edited.map(id => companies.head_of(before.companies, id))
  changed_deals = after.deals.get_all(changed_keys(before.deals, after.deals))
  dealt_with = changed_deals.map(((_, deal)) => deal.company)
  companies.families_of(after.companies, edited + old_heads + dealt_with)
}

fn changed_keys<V: Copy + Owned + Equal, By: store.Indexes<Text, V>>(
  before: store.Table<Text, V, store.InMemory, By>,
  after: store.Table<Text, V, store.InMemory, By>,
) -> List<Text> {
  var keys = List<Text>()
  _ = after.all_changes(before, (key, _, _) => {
    keys.push(key)
    true
  })

  keys
}
