// Matches what an assistant enters about a prospect with the companies on record.
import error
import json { Json }
import ./companies { Companies, Company, Domains, Employees }
import ./domains { Domain }
import ./locations { Location }
import ./names { Name }
import ./state { State }

pub data Prospect is Json {
  company: Name,
  location: Location,
  employees: Employees,
  parent: Text? = none,
  domain: Domain? = none,
}

// Returns the id of the prospect's company, which is added as `new_id` if it isn't on record. One
// that's on record is left as it is, so that nobody can steer it to another owner by what they
// enter.
pub fn find_or_add(edit state: State, prospect: Prospect, new_id: Str) -> Text {
  Prospect { company: name, location, employees, parent, domain } = prospect
  if parent is some(parent_id) {
    _ = error.check_field(
      "prospect.parent",
      state.companies.get(parent_id),
      "must be a company's id",
    )
  }

  id = companies.named(state.companies, name) else {
    domains: Domains = if domain is some(given) { [given] } else { [] }
    state.companies.insert(new_id, Company { name, location, employees, parent, domains })
    return new_id
  }

  if parent is some(parent_id)
      and not companies.family_of(state.companies, id).members.has(parent_id) {
    fail error.conflict(
      "that company is on record in another family, which a manager can change",
      code: "other_family",
    )
  }

  id
}

const max_lookalikes = 10

// Returns the companies of other families whose names begin most like this one's, with shorter
// names first. They may be relatives that nobody has linked yet.
pub fn lookalikes(all: Companies, id: Str) -> List<Text> {
  family = Set.of(companies.family_of(all, id).members)
  var found = List<Text>()
  for beginning in names.beginnings(companies.stored(all, id).name).reversed() {
    for other in all.all_by(it => it.beginning_and_word_count).under(beginning).keys() {
      if found.size == max_lookalikes { return found }
      if not family.has(other) { _ = found.push_unique(other) }
    }
  }

  found
}
