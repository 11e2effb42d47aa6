// A rival is a lookalike that has another owner and isn't ruled unrelated, so the two may be one
// customer. Rivals aren't stored, so that they follow every change to companies and their owners.
import error
import json { Json }
import server/store
import ./companies
import ./meetings { Meeting }
import ./names { Name }
import ./ownership { Directory, Member }
import ./prospects { Likeness }
import ./rulings
import ./state { State }

pub data Rival is Json { id: Text, name: Name, owner: Text }

const max_rivals = 10

// Returns a company's first ten rivals in the order of lookalikes, with only the first of each
// family.
pub fn of_company(state: State, id: Str) -> List<Rival> {
  var finder = Finder(state)
  finder.rivals_of(state, id)
}

// Returns the first listed rival that a new meeting doesn't answer for, if its booking adds a new
// customer. That's a company that wasn't on record and has no parent.
pub fn first_unanswered(before: State, after: State, meeting: Meeting) -> Rival? {
  if before.companies.has(meeting.company) { return none }
  if companies.stored(after.companies, meeting.company).parent is not none { return none }
  of_company(after, meeting.company).first_where(it => not meeting.unrelated_to.has(it.id))
}

pub fn refuse_unanswered(before: State, after: State, meeting: Meeting) {
  rival = first_unanswered(before, after, meeting) else return
  fail error.with_sentence(
    error.conflict(code: "possible_relative"),
    `this may be a relative of "{name}" ({id}), which {owner} owns, so give that id as the parent or in unrelated_to`,
    [("name", rival.name), ("id", rival.id), ("owner", rival.owner)],
  )
}

pub data Clash is Json { id: Text, name: Name, owner: Text, rivals: List<Rival> }

// Returns a page of the companies that have a rival and an upcoming meeting, oldest first. For a
// family's head, any relative's meeting counts.
pub fn clashes(state: State, now: Moment, cursor: Str, limit: Size) -> store.Page<Clash> {
  booked = meetings.companies_to_meet(state.meetings, now)
  heads = companies.heads_of(state.companies, booked)
  var finder = Finder(state)
  state.companies.all().page<Clash>(cursor, limit, (id, company) => {
    if not booked.has(id) and not heads.has(id) { return none }
    found = finder.rivals_of(state, id)
    if found.is_empty() { return none }
    Clash { id, name: company.name, owner: finder.owner_of(state, id), rivals: found }
  })
}

// The first company of each family that has one likeness, as far as they've been read. They're kept
// in runs that have one owner, so that a search can skip thousands of its own owner's at once.
type Group {
  runs: List<List<Frozen<Member>>> = [],
  families: Set<Int> = Set(),
  reader: prospects.Reader,
  answers: Map<Int, List<Text>> = Map(),  // by the family that asked, which may have many rulings
}

fn Group.add(edit self, take member: Frozen<Member>) {
  if not @families.add(member.family) { return }
  if @runs.last()?.first()?.owner != member.owner { @runs.push([]) }
  @runs[@runs.size - 1].push(member)
}

fn Group.first_rivals(self, own: Member, unrelated: Set<Int>) -> List<Text> {
  var found = List<Text>()
  for run in @runs {
    if run[0].owner == own.owner { continue }
    for other in run {
      if unrelated.has(other.family) { continue }
      found.push(other.id)
      if found.size == max_rivals { return found }
    }
  }

  found
}

// Finds the rivals of many companies in one State, and reads each family and likeness only once.
type Finder {
  directory: Directory,
  groups: Map<Likeness, Group> = Map(),
  unrelated: Map<Int, Frozen<Set<Int>>> = Map(),
}

fn Finder.new(state: State) -> Finder { Finder { directory: Directory(state) } }

fn Finder.owner_of(edit self, state: State, id: Str) -> Text { @directory.member(state, id).owner }

fn Finder.rivals_of(edit self, state: State, id: Str) -> List<Rival> {
  own = @directory.member(state, id)
  company = companies.stored(state.companies, id)
  ranked = prospects.in_lookalike_order(company, likeness => @first_with(state, likeness, own))
  var found = List<Rival>(), families = Set<Int>()
  for other in ranked {
    if found.size == max_rivals { break }
    member = @directory.member(state, other)
    if not families.add(member.family) { continue }
    name = companies.stored(state.companies, other).name
    found.push(Rival { id: other, name, owner: member.owner })
  }

  found
}

// Returns the first rivals that have this likeness. Those of all likenesses together are among
// them.
fn Finder.first_with(edit self, state: State, likeness: Likeness, own: Member) -> List<Text> {
  unrelated = @unrelated_to(state, own)
  edit group = @groups.get_or_insert(likeness, Group { reader: prospects.Reader(likeness) })
  if group.answers.get(own.family) is some(answer) { return answer }

  var found = group.first_rivals(own, unrelated)
  while found.size < max_rivals and group.reader.next_batch(state.companies) is some(ids) {
    for id in ids { group.add(@directory.member(state, id)) }
    found = group.first_rivals(own, unrelated)
  }

  group.answers[own.family] = found
  found
}

// Returns the families that are ruled unrelated to this one, by a ruling on any member of each.
fn Finder.unrelated_to(edit self, state: State, own: Member) -> Frozen<Set<Int>> {
  if @unrelated.get(own.family) is some(families) { return families }
  relatives = companies.family_of(state.companies, own.id).members
  others = relatives.flat_map(id => rulings.unrelated_to(state.rulings, id))
  families = Frozen.of(Set.of(others.map(id => @directory.member(state, id).family)))
  @unrelated[own.family] = families
  families
}
