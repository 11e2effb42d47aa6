// A deputy who covers a meeting never acquires the account. Covering has no part in deciding an
// owner, which leaves a deal that's opened for them afterward, or passed to them. Such a deal can
// come to hold the account much later, when families merge or split, or when an older deal closes.
import error
import ./companies { Family }
import ./deals
import ./ownership { Account, Ownership }
import ./state { State }

// A deputy, a company that they covered, and their deal that would win it.
pub data Takeover { deputy: Text, company: Text, deal: Text }

// Call this in any change that may let another deal hold this family.
pub fn refuse_takeover(before: State, after: State, family: Family) {
  found = takeover(before, after, family) else return
  refusal = error.conflict(code: "deputy_cannot_own")

  // The change won't be saved, so the message only names what was there before it.
  covered = companies.stored(before.companies, found.company)
  values: List<(Text, Text)> = [("deputy", found.deputy), ("company", covered.name)]
  deal = before.deals.get(found.deal) else fail error.with_sentence(
    refusal,
    `{deputy} covered "{company}" as a deputy, and can't be given a deal that would win it`,
    values,
  )

  with_deal = values + [("title", deal.title), ("deal", found.deal)]
  if deal.rep != found.deputy {
    fail error.with_sentence(
      refusal,
      `{deputy} covered "{company}" as a deputy, and would win it by the deal "{title}" ({deal}), so pass that deal to someone else`,
      with_deal,
    )
  }

  fail error.with_sentence(
    refusal,
    `{deputy} covered "{company}" as a deputy, and would win it by the deal "{title}" ({deal}), so close that deal first`,
    with_deal,
  )
}

// Returns how a change lets a deputy's deal win a company that they had covered, if it does.
// `family` is as it stands after the change.
pub fn takeover(before: State, after: State, family: Family) -> Takeover? {
  plan = try after.plan()
  account = ownership.account_of(after, family)
  Ownership { owner, rule } = ownership.decide(plan, account, is_head: true)
  :open_deal(winning) = rule else return none

  // A deal wins nothing for someone to whom the plan gives the family anyway.
  without_theirs = Account {
    ..account,
    open_deals: account.open_deals.filter(it => it.rep != owner),
  }

  runner_up = ownership.decide(plan, without_theirs, is_head: true)
  if runner_up.owner == owner { return none }

  // Any of their deals that's older than the runner-up's would win, so the first they got counts.
  leading =
    account.open_deals.filter(it => runner_up.rule is not :open_deal(next) or it.id < next.deal)
  held_since = leading.map(it => deals.held_since(after.deals, it.id)).min()
    else panic("the winning deal leads")

  // This reads the meetings as they were, since a handover turns a deputy who wins into the owner.
  // Ids are compared because they follow the order of events, even if the clock was set back.
  var previous = ownership.Lookup(before)
  for company in family.members {
    covered = before.meetings.all_with_key(it => it.company_and_deputy, (company, owner)).keys()
    if covered.any(meeting => meeting < held_since)
        and previous.of_company(before, company).owner != owner {
      return Takeover { deputy: owner, company, deal: winning.deal }
    }
  }

  none
}
