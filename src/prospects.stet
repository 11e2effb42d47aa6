// Matches what an assistant enters about a prospect with the companies on record.
import error
import json { Json }
import ./companies { Companies, Company, Domains, Employees }
import ./domains { Domain }
import ./fields
import ./locations { Location }
import ./names { Name }
import ./state { State }

pub data Prospect is Json {
  company: Name,
  location: Location,
  employees: Employees,
  parent: Text? = none,
  domain: Domain? = none,
}

// Returns the id of the prospect's company, which is added as `new_id` if it isn't on record. One
// that's on record is left as it is, so that nobody can steer it to another owner by what they
// enter.
pub fn find_or_add(edit state: State, prospect: Prospect, new_id: Str) -> Text {
  Prospect { company: name, location, employees, parent, domain } = prospect
  if parent is some(parent_id) { fields.check_company_id(state, "prospect.parent", parent_id) }

  fields.check_sought_name(state, "prospect.company", name)

  id = companies.named(state.companies, name) else {
    domains: Domains = if domain is some(given) { [given] } else { [] }
    state.companies.insert(new_id, Company { name, location, employees, parent, domains })
    return new_id
  }

  if parent is some(parent_id)
      and not companies.family_of(state.companies, id).members.has(parent_id) {
    fail error.conflict(
      "that company is on record in another family, which a manager can change",
      code: "other_family",
    )
  }

  id
}

// What makes companies look alike: a domain, or one of the ways that a name begins.
pub type Likeness = domain(Text) | beginning(Text)

// Reads the ids of the companies that have a likeness, in ever larger batches. The oldest is first,
// except that shorter names come before longer ones. Aliases can make a company come up twice.
pub type Reader { likeness: Likeness, count: Size = 0, has_ended: Bool = false }

pub fn Reader.new(take likeness: Likeness) -> Reader { Reader { likeness } }

// This starts from the top each time. A page could go on from its cursor, but unpacks every row.
pub fn Reader.next_batch(edit self, all: Companies) -> List<Text>? {
  if @has_ended { return none }
  limit = 4 * @count + 4
  var ids = match @likeness {
    :domain(name) => all.all_with_key(it => it.domain, name).limit(limit).keys()
    :beginning(words) =>
      all.all_by(it => it.beginning_and_word_count).under(words).limit(limit).keys()
  }

  @has_ended = ids.size < limit
  batch = ids.split_off(@count)
  @count += batch.size
  batch
}

// Returns the ids that `choose` gives for each of a company's likenesses, in the order of
// lookalikes. Those with a domain come first, by age, and then those whose names begin most alike.
pub fn in_lookalike_order(company: Company, choose: fn(Likeness) -> List<Text>) -> List<Text> {
  by_domain = company.domains.flat_map(domain => choose(:domain(domain.name))).sorted()
  by_name = names.beginnings(company.name).reversed().flat_map(words => choose(:beginning(words)))
  Set.of(by_domain + by_name).keys()
}

const max_lookalikes = 10

// Returns the companies of other families that are most like this one. They may be relatives that
// nobody has linked yet.
pub fn lookalikes(all: Companies, id: Str) -> List<Text> {
  family = Set.of(companies.family_of(all, id).members)
  found = in_lookalike_order(companies.stored(all, id), likeness => {
    var reader = Reader(likeness), others = Set<Text>()
    while others.size < max_lookalikes and reader.next_batch(all) is some(ids) {
      others.extend(ids.filter(other => not family.has(other)))
    }

    others.keys().first_items(max_lookalikes)
  })

  found.first_items(max_lookalikes)
}
