// The territory plan, which gives every location and size a representative.
import json { Json }
import server/store
import ./companies { Company, Employees }
import ./locations { Location }
import ./names { Name }
import ./reps { RepId }

// A territory with no locations covers them all. Both limits on size are inclusive.
pub data Territory is Json {
  name: Name,
  rep: RepId,
  locations: List<Location> = [],
  min_employees: Employees = 0,
  max_employees: Employees? = none,
}
  where min_employees <= (max_employees else min_employees),
    "min_employees can't be over max_employees"

pub fn Territory.covers(self, company: Company) -> Bool {
  spec is_in_size = @min_employees <= company.employees <= (@max_employees else company.employees)
  spec is_in_area = @locations.is_empty()
    or any area in @locations { locations.contains(area, company.location) }
  claim result == (is_in_size and is_in_area)

  if not @takes_size(company.employees) { return false }
  @locations.is_empty() or @locations.any(area => locations.contains(area, company.location))
}

fn Territory.takes_size(self, employees: Employees) -> Bool {
  @min_employees <= employees <= (@max_employees else employees)
}

// The first territory that covers a company wins, and `fallback` gets those that none covers.
pub data Plan is Json { territories: List<Territory>, fallback: RepId }

// Returns the fewest bytes that this plan can be sent in, which is without the defaults.
pub fn Plan.shortest_size(self) -> Int {
  no_locations = @territories.count(it => it.locations.is_empty()) * `,"locations":[]`.size
  no_minimums = @territories.count(it => it.min_employees == 0) * `,"min_employees":0`.size
  json.encode(self).size - no_locations - no_minimums
}

pub type Plans = store.Table<Int, Plan>

// Returns the position of the first territory whose name is invisible, and in no saved plan.
pub fn Plan.find_new_invisible(self, saved: Plans) -> Int? {
  var unknown = Set.of(@territories.map(it => it.name).filter(it => not names.is_visible(it)))
  for row in saved.all().reversed() {
    if unknown.is_empty() { break }
    for territory in row.value().territories { _ = unknown.swap_remove(territory.name) }
  }

  @territories.find_where(it => unknown.has(it.name))
}

// A plan with an index, for looking up thousands of companies. `by_area` has the positions of the
// territories that list each location, and has those that cover them all under "".
pub type Atlas { pub readonly plan: Plan, by_area: Map<Text, List<Int>> }

pub fn Atlas.new(take plan: Plan) -> Atlas {
  var by_area = Map<Text, List<Int>>()
  for position, territory in plan.territories {
    if territory.locations.is_empty() { by_area.get_or_insert("", []).push(position) }
    for area in territory.locations { by_area.get_or_insert(area, []).push(position) }
  }

  Atlas { plan, by_area }
}

// Returns the position of the first territory that covers this company.
pub fn Atlas.find_territory(self, company: Company) -> Int? {
  areas: [Str; 3] = ["", company.location.cut('-').0, company.location]
  areas.filter_map(area => @first_in(area, company.employees)).min()
}

fn Atlas.first_in(self, area: Str, employees: Employees) -> Int? {
  positions = try @by_area.get(area)
  positions.first_where(it => @plan.territories[it].takes_size(employees))
}
