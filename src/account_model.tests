// A plain model of who owns what, written from README.md and NOTES.md. It has to share no code with
// the server, since the server's own check of owners uses the code that chose them.
import json

pub type Person = ann | bo | cy
pub type Firm = acme | brio | cask | dune

pub table Place | code: Str {
  germany       | "DE"
  canada        | "CA"
  usa           | "US"
  california    | "US-CA"
  texas         | "US-TX"
}

pub table Scale | employees: Int {
  tiny          | 0
  small         | 99
  medium        | 100
  large         | 101
}

pub data Territory { rep: Person, places: List<Place>, least: Scale?, most: Scale? }
  where places.size <= 2 and (least?.employees else 0) <= (most?.employees else 101)

pub data Plan { territories: List<Territory>, fallback: Person } where territories.size <= 3
pub data Company { id: Text, place: Place, scale: Scale, parent: Firm? = none }
pub data Deal { id: Text, firm: Firm, rep: Person, given_in_step: Int }

pub data Accounts {
  plan: Plan,
  companies: List<Company>,  // by Firm
  deals: List<Deal> = [],    // These are open, and the oldest is first.
}

pub fn Plan.json(self) -> Text {
  var listed = List<Text>()
  for index, territory in @territories {
    var object = json.object()
      .put("name", "T{index}")
      .put("rep", territory.rep.name)
      .put("locations", territory.places.map(it => Text(it.code)))
    if territory.least is some(least) { object = object.put("min_employees", least.employees) }
    listed.push(object.put("max_employees", territory.most?.employees).finish())
  }

  "\{\"territories\":[{listed.join(",")}],\"fallback\":\"{@fallback.name}\"\}"
}

fn Territory.covers(self, company: Company) -> Bool {
  is_in_a_state = company.place is :california | :texas
  (@places.is_empty() or @places.has(company.place) or (is_in_a_state and @places.has(:usa)))
    and Int(@least else :tiny) <= Int(company.scale) <= Int(@most else :large)
}

pub fn Accounts.is_under(self, firm: Firm, top: Firm) -> Bool {
  firm == top or (@companies[Int(firm)].parent is some(parent) and @is_under(parent, top))
}

pub fn Accounts.head(self, firm: Firm) -> Firm {
  @head(@companies[Int(firm)].parent else return firm)
}

// Returns the owner, and the rule as the API shows it.
pub fn Accounts.ownership(self, firm: Firm) -> (Person, Text) {
  head = @head(firm)
  if @deals.first_where(it => @is_under(it.firm, head)) is some(deal) {
    rule = json.object().put("kind", "open_deal").put("deal", deal.id)
    return (deal.rep, rule.put("company", @companies[Int(deal.firm)].id).finish())
  }

  top = @companies[Int(head)]
  for index, territory in @plan.territories {
    if not territory.covers(top) { continue }
    rule = if head == firm {
      json.object().put("kind", "territory").put("territory", "T{index}")
    } else {
      json.object().put("kind", "parent_territory").put("territory", "T{index}").put("head", top.id)
    }

    return (territory.rep, rule.finish())
  }

  (@plan.fallback, `{"kind":"fallback"}`)
}

pub fn Accounts.owner(self, firm: Firm) -> Person { @ownership(firm).0 }
