// Companies, and the family trees that they form.
import json { Json }
import server/store
import ./locations { Location }
import ./names { Name }

pub type Employees = Int where it >= 0
pub type Aliases = List<Name> where it.size <= 50

pub data Company is Json {
  name: Name,
  location: Location,
  employees: Employees,
  parent: Text? = none,
  aliases: Aliases = [],
}

pub data CompanyIndexes {
  name: store.Index<Text>,
  brand: store.Index<Text>,
  parent: store.Index<Text>,
}

pub CompanyIndexes is store.Indexes<Text, Company> {
  fn add_keys(edit self, _id: Text, company: Company) {
    for name in company.aliases + [company.name] {
      @name.add_unique(names.key(name))
      @brand.add(names.brand(name))
    }

    if company.parent is some(parent) { @parent.add(parent) }
  }
}

pub type Companies = store.Table<Text, Company, store.InMemory, CompanyIndexes>

pub fn stored(companies: Companies, id: Str) -> Company {
  companies.get(id) else panic("companies are never removed")
}

// Returns the ids of a company, its parent, and so on up to the head of its family.
pub fn lineage(companies: Companies, id: Str) -> List<Text> {
  var line: List<Text> = [id]
  while stored(companies, line[line.size - 1]).parent is some(parent) { line.push(parent) }
  line
}

// `members` includes the head, which is the one company in the family that has no parent.
pub data Family { head: Text, members: List<Text> }

pub fn family_of(companies: Companies, id: Str) -> Family {
  line = lineage(companies, id)
  head = line[line.size - 1]
  var members: List<Text> = [head], visited = 0
  while visited < members.size {
    members.append(companies.all_with_key(it => it.parent, members[visited]).keys())
    visited += 1
  }

  Family { head, members }
}
