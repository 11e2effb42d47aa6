import random
import ./companies { Employees }
import ./locations { Location }
import ./territories { Territory }

const sample_plan = Plan {
  territories: [
    Territory { name: "Enterprise", rep: "eve", min_employees: 5_000 },
    Territory { name: "Small California", rep: "cy", locations: ["US-CA"], max_employees: 99 },
    Territory { name: "America", rep: "ann", locations: ["US", "CA"] },
  ],
  fallback: "flo",
}

fn account_in(location: Location, employees: Employees) -> Account {
  Account { head_id: "head", head: Company { name: "Acme", location, employees }, open_deals: [] }
}

fn owner_in(location: Location, employees: Employees) -> Text {
  decide(sample_plan, account_in(location, employees), is_head: true).owner
}

test "the first territory that fits wins, and its size limits are inclusive" {
  expect owner_in("US-CA", each(0, 99)) == "cy"
  expect owner_in("US-CA", each(100, 4_999)) == "ann"
  expect owner_in(each("US-CA", "JP"), 5_000) == "eve"
  expect owner_in(each("US", "US-TX", "CA"), 10) == "ann"
}

test "the rule says whether the territory was the company's own, its parent's or none" {
  account = account_in("US", 10)
  expect decide(sample_plan, account, is_head: true).rule
    == :territory(TerritoryRule { territory: "America" })
  expect decide(sample_plan, account, is_head: false).rule
    == :parent_territory(ParentRule { territory: "America", head: "head" })
  expect decide(sample_plan, account_in("JP", 10), is_head: true)
    == Ownership { owner: "flo", rule: :fallback }
}

test "an atlas gives every account the owner and rule that the plan does" (seed: Int) {
  places: List<Location> = ["US", "US-CA", "US-TX", "CA", "DE"]
  var rng = random.new(seed)
  territories = List.filled_by(rng.below(8), index => {
    least = rng.below(4)
    Territory {
      name: "T{index}",
      rep: "rep-{index}",
      locations: List.filled_by(rng.below(3), _ => places[rng.below(5)]),
      min_employees: least,
      max_employees: if rng.below(2) == 0 { least + rng.below(3) } else { none },
    }
  })

  plan = Plan { territories, fallback: "flo" }
  atlas = Atlas(plan)
  deals = ["2", "1", "3"].map(id => OpenDeal { id, company: "head", rep: "dealer-{id}" })
  for place in places {
    for employees in 0..7 {
      for open_deals in [deals[..0], deals[..]] {
        account = Account { ..account_in(place, employees), open_deals }
        for is_head in [true, false] {
          expect decide_by_atlas(atlas, account, is_head) == decide(plan, account, is_head)
        }
      }
    }
  }
}
