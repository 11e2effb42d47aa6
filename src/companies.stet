// Companies, and the family trees that they form.
import json { Json }
import unicode
import server/store
import ./domains { Domain }
import ./locations { Location }
import ./names { Name }

pub type Employees = Int where it >= 0
pub type Aliases = List<Name> where it.size <= 50
pub type Domains = List<Domain> where it.size <= 50

pub data Company is Json {
  name: Name,
  location: Location,
  employees: Employees,
  parent: Text? = none,
  aliases: Aliases = [],
  domains: Domains = [],
}

fn Company.all_names(self) -> List<Name> { @aliases + [@name] }

pub fn Company.is_same_but_for_domains(self, other: Company) -> Bool {
  self == Company { ..other, domains: @domains }
}

pub data CompanyIndexes {
  // This can't be unique, since saved data may have both a Wal-Mart and a Walmart. `State.rules`
  // lets no more such pairs arise.
  name: store.Index<Text>,
  search_key: store.Index<Text>,
  brand: store.Index<Text>,
  beginning_and_word_count: store.Index<(Text, Int)>,
  domain: store.Index<Text>,
  parent: store.Index<Text>,
}

pub CompanyIndexes is store.Indexes<Text, Company> {
  fn add_keys(edit self, _id: Text, company: Company) {
    claim every key: Text {
      @parent.has(key) == ((old @parent).has(key) or company.parent == key)
    }

    for name in company.all_names() {
      @name.add(names.key(name))
      @search_key.add(names.search_key(name))
      @brand.add(names.brand(name))
      word_count = names.words_after_the(name).size
      for beginning in names.beginnings(name) {
        @beginning_and_word_count.add((beginning, word_count))
      }
    }

    for domain in company.domains {
      if not domain.is_free_mail() { @domain.add(domain.name) }
    }

    if company.parent is some(parent) { @parent.add(parent) }
  }
}

pub type Companies = store.Table<Text, Company, store.InMemory, CompanyIndexes>

spec fn parent_of(companies: Companies, id: Str) -> Text? { companies.row(id)?.parent }

pub fn stored(companies: Companies, id: Str) -> Company {
  claim companies.row(id) == some(result)

  companies.get(id) else panic("companies are never removed")
}

// Returns the id of the company with this name or alias. If two share it, the one that's spelled
// this way is preferred, and then the older.
pub fn named(companies: Companies, name: Str) -> Text? {
  found = companies.all_with_key(it => it.name, names.key(name)).keys()
  spelling = unicode.name_key(name)
  exact = found.first_where(
    id => stored(companies, id).all_names().any(it => unicode.name_key(it) == spelling)
  )

  exact else found.first()
}

// Returns the first `limit` ids after `after` of the companies that have a name or an alias with
// the same first word as this one, or that's the same as a whole. Accents don't count.
pub fn like(companies: Companies, name: Str, after: Text?, limit: Size) -> List<Text> {
  by_word = companies.all_with_key(it => it.brand, names.brand(name))
  by_whole = companies.all_with_key(it => it.search_key, names.search_key(name))
  ids = by_word.after(after).limit(limit).keys() + by_whole.after(after).limit(limit).keys()
  Set.of(ids).keys().sorted().first_items(limit)
}

// Returns whether a change gives this company a name or an alias that another company has.
pub fn takes_used_name(before: Companies, after: Companies, id: Str) -> Bool {
  had = name_keys(before, id)
  name_keys(after, id).any(key => not had.has(key) and after.count_by(it => it.name, key) > 1)
}

fn name_keys(companies: Companies, id: Str) -> List<Text> {
  company = companies.get(id) else return []
  company.all_names().map(name => names.key(name))
}

// Returns the ids of a company, its parent, and so on up to the head of its family.
pub fn lineage(companies: Companies, id: Str) -> List<Text> {
  claim result.size > 0
    and result[0] == id
    and parent_of(companies, result[result.size - 1]) is none
  claim every index in 1..result.size { parent_of(companies, result[index - 1]) == result[index] }

  var line: List<Text> = [id]
  while stored(companies, line[line.size - 1]).parent is some(parent) { line.push(parent) }
  line
}

pub fn head_of(companies: Companies, id: Str) -> Text {
  line = lineage(companies, id)
  line[line.size - 1]
}

// Returns the heads of these companies' families. It reads each ancestor once, however many share
// it.
pub fn heads_of(companies: Companies, ids: Set<Text>) -> Set<Text> {
  var heads = Set<Text>(), seen = Set<Text>()
  for id in ids {
    var ancestor = id
    while seen.add(ancestor) {
      match stored(companies, ancestor).parent {
        some(parent) => ancestor = parent
        none => _ = heads.add(ancestor)
      }
    }
  }

  heads
}

// `members` includes the head, which is the one company in the family that has no parent.
pub data Family { head: Text, members: List<Text> }

spec fn has_children_of(companies: Companies, parent: Str, members: [Text]) -> Bool {
  every child: Text {
    if parent_of(companies, child) == parent { members.has(child) }
  }
}

pub fn family_of(companies: Companies, id: Str) -> Family {
  claim result.head == lineage(companies, id).last() and result.members.first() == result.head

  claim result.members.has(id)

  // Every member descends from the head, and no member's child is missing.
  claim every index in 1..result.members.size {
    any earlier in 0..index {
      parent_of(companies, result.members[index]) == result.members[earlier]
    }
  }

  claim every member in result.members { has_children_of(companies, member, result.members) }

  line = lineage(companies, id)
  head = line[line.size - 1]
  var members: List<Text> = [head], visited = 0
  while visited < members.size {
    invariant every index in 0..visited { has_children_of(companies, members[index], members) }

    members.append(companies.all_with_key(it => it.parent, members[visited]).keys())
    visited += 1
  }

  proof has_descendants(companies, line, members)
  Family { head, members }
}

proof fn has_descendants(companies: Companies, line: [Text], members: [Text]) {
  require line.size > 0 and members.has(line[line.size - 1])
  require every index in 1..line.size { parent_of(companies, line[index - 1]) == line[index] }
  require every member in members { has_children_of(companies, member, members) }
  claim members.has(line[0])

  if line.size > 1 { has_descendants(companies, line[1..], members) }
}

// Returns each of these companies' families once.
pub fn families_of(companies: Companies, ids: [Text]) -> List<Family> {
  Set.of(ids.map(id => head_of(companies, id))).keys().map(head => family_of(companies, head))
}
