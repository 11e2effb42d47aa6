// The stored data, and the rules that every change to it has to pass.
import server/saved_state { Tx }
import server/store
import ./calendar { Absence }
import ./companies { Companies }
import ./deals { Deals }
import ./meetings { Meetings }
import ./reps { Rep }
import ./roles { Role }
import ./territories { Plan }

pub type State {
  pub reps: store.Table<Text, Rep> = store.Table.new(max_rows: 5_000),
  pub absences: store.Table<(Text, Text), Absence> = store.Table(),  // by representative and id
  pub companies: Companies = store.Table.new(max_rows: 100_000),
  pub plans: store.Table<Int, Plan> = store.Table(),  // by version, from 1
  pub deals: Deals = store.Table(),
  pub meetings: Meetings = store.Table(),
}

pub State is store.Tables

pub const database = saved_state.Database<State>.new()

// Returns the territory plan in force.
pub fn State.plan(self) -> Plan? { @plans.get(@plans.size()) }

pub State is saved_state.Stored {
  keeps_members = true

  // This runs after every change, whichever route made it. If a rule is broken, nothing is saved.
  fn rules(before: State, after: State, edit tx: Tx) {
    // A new table won't compile until it's listed here.
    State { reps: _, absences: _, companies: _, plans: _, deals: _, meetings: _ } = after

    is_setup_unchanged = after.reps.all_changes(before.reps, (_, _, _) => false)
      and after.plans.all_changes(before.plans, (_, _, _) => false)
      and after.deals.all_changes(before.deals, (_, _, _) => false)
      and after.companies.all_old_rows(before.companies, _ => false)
    tx.guard_rule(
      "only managers change what decides ownership",
      tx.role >= Role.manager.rank or is_setup_unchanged,
    )
  }
}
