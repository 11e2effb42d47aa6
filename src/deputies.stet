// A deputy who covers a meeting never acquires the account. Covering has no part in deciding an
// owner, which leaves a deal that's opened afterward. Such a deal can come to hold the account long
// after it's opened, when families merge or split, or when an older deal closes.
import error
import ./companies { Family }
import ./ownership { Account, Ownership }
import ./state { State }

// Call this in any change that may let another deal hold this family.
pub fn refuse_takeover(before: State, after: State, family: Family) {
  if is_taken_over(before, after, family) {
    fail error.conflict(
      "a deputy's deal would win them an account that they covered, so that deal can't be open",
      code: "deputy_cannot_own",
    )
  }
}

// Returns whether a change lets a deputy's deal win a company that they had covered. `family` is as
// it stands after the change.
pub fn is_taken_over(before: State, after: State, family: Family) -> Bool {
  plan = after.plan() else return false
  account = ownership.account_of(after, family)
  Ownership { owner, rule } = ownership.decide(plan, account, is_head: true)
  :open_deal(winning) = rule else return false

  // A deal wins nothing for someone to whom the plan gives the family anyway.
  without_theirs = Account {
    ..account,
    open_deals: account.open_deals.filter(it => it.rep != owner),
  }

  if ownership.decide(plan, without_theirs, is_head: true).owner == owner { return false }

  // This reads the meetings as they were, since a handover turns a deputy who wins into the owner.
  // Ids are compared because they follow the order of events, even if the clock was set back.
  var previous = ownership.Lookup(before)
  for company in family.members {
    covered = before.meetings.all_with_key(it => it.company_and_deputy, (company, owner)).keys()
    if covered.any(meeting => meeting < winning.deal)
        and previous.of_company(before, company).owner != owner {
      return true
    }
  }

  false
}
