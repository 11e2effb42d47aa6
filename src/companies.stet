// Companies, and the family trees that they form.
import json { Json }
import server/store
import ./locations { Location }
import ./names { Name }

pub type Employees = Int where it >= 0
pub type Aliases = List<Name> where it.size <= 50

pub data Company is Json {
  name: Name,
  location: Location,
  employees: Employees,
  parent: Text? = none,
  aliases: Aliases = [],
}

pub data CompanyIndexes {
  name: store.Index<Text>,
  brand: store.Index<Text>,
  parent: store.Index<Text>,
}

pub CompanyIndexes is store.Indexes<Text, Company> {
  fn add_keys(edit self, _id: Text, company: Company) {
    claim every key: Text {
      @parent.has(key) == ((old @parent).has(key) or company.parent == key)
    }

    for name in company.aliases + [company.name] {
      @name.add_unique(names.key(name))
      @brand.add(names.brand(name))
    }

    if company.parent is some(parent) { @parent.add(parent) }
  }
}

pub type Companies = store.Table<Text, Company, store.InMemory, CompanyIndexes>

spec fn parent_of(companies: Companies, id: Str) -> Text? { companies.row(id)?.parent }

pub fn stored(companies: Companies, id: Str) -> Company {
  claim companies.row(id) == some(result)

  companies.get(id) else panic("companies are never removed")
}

// Returns the ids of a company, its parent, and so on up to the head of its family.
pub fn lineage(companies: Companies, id: Str) -> List<Text> {
  claim result.size > 0
    and result[0] == id
    and parent_of(companies, result[result.size - 1]) is none
  claim every index in 1..result.size { parent_of(companies, result[index - 1]) == result[index] }

  var line: List<Text> = [id]
  while stored(companies, line[line.size - 1]).parent is some(parent) { line.push(parent) }
  line
}

pub fn head_of(companies: Companies, id: Str) -> Text {
  line = lineage(companies, id)
  line[line.size - 1]
}

// `members` includes the head, which is the one company in the family that has no parent.
pub data Family { head: Text, members: List<Text> }

spec fn has_children_of(companies: Companies, parent: Str, members: [Text]) -> Bool {
  every child: Text {
    if parent_of(companies, child) == parent { members.has(child) }
  }
}

pub fn family_of(companies: Companies, id: Str) -> Family {
  claim result.head == lineage(companies, id).last() and result.members.first() == result.head

  claim result.members.has(id)

  // Every member descends from the head, and no member's child is missing.
  claim every index in 1..result.members.size {
    any earlier in 0..index {
      parent_of(companies, result.members[index]) == result.members[earlier]
    }
  }

  claim every member in result.members { has_children_of(companies, member, result.members) }

  line = lineage(companies, id)
  head = line[line.size - 1]
  var members: List<Text> = [head], visited = 0
  while visited < members.size {
    invariant every index in 0..visited { has_children_of(companies, members[index], members) }

    members.append(companies.all_with_key(it => it.parent, members[visited]).keys())
    visited += 1
  }

  proof has_descendants(companies, line, members)
  Family { head, members }
}

proof fn has_descendants(companies: Companies, line: [Text], members: [Text]) {
  require line.size > 0 and members.has(line[line.size - 1])
  require every index in 1..line.size { parent_of(companies, line[index - 1]) == line[index] }
  require every member in members { has_children_of(companies, member, members) }
  claim members.has(line[0])

  if line.size > 1 { has_descendants(companies, line[1..], members) }
}

// Returns each of these companies' families once.
pub fn families_of(companies: Companies, ids: [Text]) -> List<Family> {
  Set.of(ids.map(id => head_of(companies, id))).keys().map(head => family_of(companies, head))
}
