// The territory plan, which gives every location and size a representative.
import json { Json }
import ./companies { Company, Employees }
import ./locations { Location }
import ./names { Name }
import ./reps { RepId }

// A territory with no locations covers them all. Both limits on size are inclusive.
pub data Territory is Json {
  name: Name,
  rep: RepId,
  locations: List<Location> = [],
  min_employees: Employees = 0,
  max_employees: Employees? = none,
}
  where min_employees <= (max_employees else min_employees),
    "min_employees can't be over max_employees"

pub fn Territory.covers(self, company: Company) -> Bool {
  spec is_in_size = @min_employees <= company.employees <= (@max_employees else company.employees)
  spec is_in_area = @locations.is_empty()
    or any area in @locations { locations.contains(area, company.location) }
  claim result == (is_in_size and is_in_area)

  if company.employees < @min_employees { return false }
  if @max_employees is some(most) and company.employees > most { return false }
  @locations.is_empty() or @locations.any(area => locations.contains(area, company.location))
}

// The first territory that covers a company wins, and `fallback` gets those that none covers.
pub data Plan is Json { territories: List<Territory>, fallback: RepId }
