// Who owns an account, and why. An account is a whole family of companies.
import error
import json { Json }
import ./companies { Company, Family }
import ./deals { OpenDeal }
import ./state { State }
import ./territories { Atlas, Plan }

pub data DealRule { deal: Text, company: Text }
pub data TerritoryRule { territory: Text }
pub data ParentRule { territory: Text, head: Text }

pub type Rule =
  | open_deal(DealRule)
  | parent_territory(ParentRule)
  | territory(TerritoryRule)
  | fallback

pub Rule is Json { tag = :member("kind") }

pub data Ownership is Json { owner: Text, rule: Rule }

// All that decides who owns a family. Meetings, absences and deputies aren't here, which is why
// covering a meeting can't win anyone the account.
pub data Account { head_id: Text, head: Company, open_deals: List<OpenDeal> }

spec fn is_first_to_cover(plan: Plan, company: Company, name: Str, rep: Str) -> Bool {
  plan.territories.find_where(it => it.covers(company)) is some(index)
    and plan.territories[index].name == name
    and plan.territories[index].rep == rep
}

pub fn decide(plan: Plan, account: Account, is_head: Bool) -> Ownership {
  // The rule that's named is the first that applies, and the owner is the person whom it chooses.
  claim (result.rule is :open_deal(_)) == not account.open_deals.is_empty()
  claim match result.rule {
    :open_deal(named) => account.open_deals.any(
      it => it.id == named.deal and it.company == named.company and it.rep == result.owner
    ) and account.open_deals.all(it => named.deal <= it.id)
    :territory(named) =>
      is_head and is_first_to_cover(plan, account.head, named.territory, result.owner)
    :parent_territory(named) => not is_head
      and named.head == account.head_id
      and is_first_to_cover(plan, account.head, named.territory, result.owner)
    :fallback =>
      result.owner == plan.fallback and not plan.territories.any(it => it.covers(account.head))
  }

  // Whatever the plan says, nobody loses a customer with whom only they have open deals.
  claim every deal in account.open_deals {
    if account.open_deals.all(it => it.rep == deal.rep) { result.owner == deal.rep }
  }

  by_first_rule(plan, account, is_head, head => plan.territories.find_where(it => it.covers(head)))
}

// Gives the same answer as `decide`, without searching the whole plan. That's only tested, by a
// comparison in ownership.tests.
fn decide_by_atlas(atlas: Atlas, account: Account, is_head: Bool) -> Ownership {
  by_first_rule(atlas.plan, account, is_head, head => atlas.find_territory(head))
}

// The order of deals, territories and the fallback. `find_territory` returns the position of the
// first territory that covers a company.
inline fn by_first_rule(
  plan: Plan,
  account: Account,
  is_head: Bool,
  find_territory: fn(Company) -> Int?,
) -> Ownership {
  if account.open_deals.min_by(it => it.id[..]) is some(oldest) {
    deal = DealRule { deal: oldest.id, company: oldest.company }
    return Ownership { owner: oldest.rep, rule: :open_deal(deal) }
  }

  position = find_territory(account.head)
    else return Ownership { owner: plan.fallback, rule: :fallback }
  territory = plan.territories[position]
  rule: Rule = if is_head {
    :territory(TerritoryRule { territory: territory.name })
  } else {
    :parent_territory(ParentRule { territory: territory.name, head: account.head_id })
  }

  Ownership { owner: territory.rep, rule }
}

pub fn account_of(state: State, family: Family) -> Account {
  Account {
    head_id: family.head,
    head: companies.stored(state.companies, family.head),
    open_deals: deals.open_in(state.deals, family),
  }
}

// Returns none only before the first territory plan is saved.
pub fn of_company(state: State, id: Str) -> Ownership? {
  claim (result is none) == (state.plan() is none)
  claim if state.plan() is some(plan) {
    relatives = companies.family_of(state.companies, id)
    state.companies.row(relatives.head) is some(head)
      and result == decide(
        plan,
        Account {
          head_id: relatives.head,
          head,
          open_deals: deals.open_in(state.deals, relatives),
        },
        id == relatives.head,
      )
  }

  family = companies.family_of(state.companies, id)
  decide(try state.plan(), account_of(state, family), is_head: id == family.head)
}

pub fn required(state: State, company_id: Str) -> Ownership {
  of_company(state, company_id)
    else fail error.conflict("a manager has to save a territory plan first", code: "no_plan")
}

// `Lookup` and `Directory` both find the owners of many companies in one State, and read each
// family only once. A Lookup is for whatever saves or checks a meeting's owner. It's proved to
// agree with `decide`, and has to be cheap to make, since every change needs one.
pub type Lookup { plan: Plan?, known: Map<Text, Ownership> = Map() }

pub fn Lookup.new(state: State) -> Lookup { Lookup { plan: state.plan() } }

pub fn Lookup.of_company(edit self, state: State, id: Str) -> Ownership {
  // The first company of a family settles the answer for each of its relatives, and for nobody
  // else.
  claim @known.get(id) == result and @plan == old @plan
  claim if (old @known).has(id) {
    identical(@known, old @known)
  } else {
    relatives = companies.family_of(state.companies, id)
    @plan is some(in_force) and every other: Text {
      if relatives.members.has(other) {
        @known.get(other) == decide(in_force, account_of(state, relatives), other == relatives.head)
      } else {
        @known.get(other) == (old @known).get(other)
      }
    }
  }

  if not @known.has(id) {
    plan = @plan else panic("nothing is booked before there's a plan")
    family = companies.family_of(state.companies, id)
    account = account_of(state, family)
    for_branches = decide(plan, account, is_head: false)
    for done, member in family.members {
      invariant every other: Text {
        @known.get(other)
          == if family.members[..done].has(other) {
            some(for_branches)
          } else {
            (old @known).get(other)
          }
      }

      @known[member] = for_branches
    }

    @known[family.head] = decide(plan, account, is_head: true)
  }

  @known.get(id) else panic("a company is in its own family")
}

// A company and its owner. Relatives have the same number as their `family`.
pub data Member { id: Text, family: Int, owner: Text }

// A Directory is for rivals. One search may read 100,000 families, and a Lookup would go through
// the whole plan for each. So this indexes the plan first.
pub type Directory { atlas: Atlas?, known: Map<Text, Frozen<Member>> = Map() }

pub fn Directory.new(state: State) -> Directory {
  Directory { atlas: state.plan().map(plan => Atlas(plan)) }
}

pub fn Directory.member(edit self, state: State, id: Str) -> Frozen<Member> {
  if @known.get(id) is some(member) { return member }
  atlas = @atlas else panic("nothing is offered or booked before there's a plan")
  relatives = companies.family_of(state.companies, id)
  owner = decide_by_atlas(atlas, account_of(state, relatives), is_head: true).owner
  family = @known.size
  for relative in relatives.members {
    @known[relative] = Frozen.of(Member { id: relative, family, owner })
  }

  @known.get(id) else panic("a company is in its own family")
}
