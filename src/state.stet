// The stored data, and the rules that every change to it has to pass.
import server/saved_state { Tx }
import server/store
import ./admins
import ./calendar { Absence }
import ./companies { Companies }
import ./deals { Deals }
import ./meetings { Meetings }
import ./reps { Reps }
import ./rules
import ./rulings { Rulings }
import ./territories { Plan, Plans }

pub type State {
  pub reps: Reps = store.Table.new(max_rows: 5_000),
  pub absences: store.Table<(Text, Text), Absence> = store.Table(),  // by representative and id
  pub companies: Companies = store.Table.new(max_rows: 100_000),
  pub plans: Plans = store.Table(),  // by version, from 1
  pub deals: Deals = store.Table(),
  pub meetings: Meetings = store.Table(),
  pub rulings: Rulings = store.Table(),
  pub admins: admins.Places = store.Table(),
}

pub State is store.Tables

pub const database = saved_state.Database<State>.new()

// Returns the territory plan in force.
pub fn State.plan(self) -> Plan? { @plans.get(@plans.size()) }

pub State is saved_state.Stored {
  keeps_members = true

  // This runs after every change, whichever route made it. If a rule is broken, nothing is saved.
  // A `keeps_rule` is also proved for every route, and a `guard_rule` isn't. rules.stet has the
  // conditions, but a `proved require` only works here.
  fn rules(before: State, after: State, edit tx: Tx) {
    // A new table won't compile until it's listed here.
    State {
      reps: _,
      absences: _,
      companies: _,
      plans: _,
      deals: _,
      meetings: _,
      rulings: _,
      admins: _,
    } = after

    // Who may make a change
    tx.guard_rule(
      "only managers change what decides ownership",
      rules.may_change_ownership(before, after, tx.role),
    )

    tx.guard_rule("only managers change rulings", rules.may_change_rulings(before, after, tx.role))

    // Changes that leave meetings alone
    kept_reps_apart = tx.keeps_rule(
      "a change to a representative changes no meeting, and no account's owner",
      rules.is_rep_change_apart(before, after),
    )
    proved require kept_reps_apart

    kept_rulings_apart = tx.keeps_rule(
      "a ruling changes no meeting, and no account's owner",
      rules.is_ruling_apart(before, after),
    )
    proved require kept_rulings_apart

    kept_domains_apart = tx.keeps_rule(
      "a change of domains alone changes no meeting",
      rules.is_domain_change_apart(before, after),
    )
    proved require kept_domains_apart

    // Deals, and the other records that stay
    kept_records = tx.keeps_rule(
      "representatives and companies stay, and an open deal only closes or passes",
      rules.are_records_kept(before, after),
    )
    proved require kept_records

    tx.guard_rule(
      "a pass is recorded as later than every booking so far",
      rules.are_passes_in_order(before, after),
    )

    kept_passes_alone = tx.keeps_rule(
      "passing a deal changes no other deal, company or territory",
      rules.are_passes_alone(before, after),
    )
    proved require kept_passes_alone

    tx.guard_rule(
      "passing a deal changes no other family's meetings",
      rules.are_passes_within_family(before, after),
    )

    // Meetings
    kept_promises = tx.keeps_rule(
      "a promised time changes only by a recorded rescheduling",
      rules.are_new_times_recorded(before, after, tx.user_id, tx.now),
    )
    proved require kept_promises

    kept_marks = tx.keeps_rule(
      "a meeting that's handed over is marked until its owner hosts it or it's rescheduled",
      rules.are_marks_kept(before, after),
    )
    proved require kept_marks

    tx.guard_rule(
      "a past or canceled meeting never changes",
      rules.is_history_kept(before, after, tx.now),
    )

    are_only_reassigned = rules.are_meetings_only_reassigned(before, after)
    kept_ownership_apart = tx.keeps_rule(
      "a change of ownership changes nothing of a meeting but its owner, rule and host",
      are_only_reassigned or rules.are_owners_unchanged(before, after),
    )
    proved require kept_ownership_apart

    // A handover books nothing and changes no answer. The proof needs that case set apart.
    kept_answers = tx.keeps_rule(
      "a new customer's meeting answers for each listed rival, and keeps that answer",
      are_only_reassigned or rules.are_rivals_answered(before, after),
    )
    proved require kept_answers

    // Names
    tx.guard_rule("no company is given another's name", rules.are_names_unshared(before, after))
    tx.guard_rule("nothing is given an invisible name", rules.are_new_names_visible(before, after))

    // Owners
    families = rules.families_at_stake(before, after)
    tx.guard_rule(
      "a deputy never acquires an account by a deal that they got after covering",
      rules.is_free_of_takeovers(before, after, families),
    )

    tx.guard_rule(
      "every upcoming meeting has its rightful owner and rule",
      rules.are_rightfully_owned(before, after, families, tx.now),
    )
  }
}
