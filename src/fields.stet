// The checks of a request's fields that depend on what's saved, so that no type can make them. Each
// fails with a 400 that names the field.
import error
import ./companies { Company }
import ./names { Name, NewName }
import ./reps { Rep }
import ./state { State }
import ./territories { Plan }

pub fn check_company_id(state: State, field: Str, id: Str) {
  _ = error.check_field(field, state.companies.get(id), "must be a company's id")
}

pub fn check_rep_id(state: State, field: Str, id: Str) {
  _ = error.check_field(field, state.reps.get(id), "must be a representative's id")
}

// The checks below refuse an invisible name unless it's already saved, as an older build allowed.
fn check_name(field: Str, name: Name, is_saved: fn() -> Bool) {
  visible = NewName.of(name)
  if visible is none and is_saved() { return }
  _ = error.check_field(field, visible, "must have a visible character")
}

// For a name that a company is looked up by.
pub fn check_sought_name(state: State, field: Str, name: Name) {
  check_name(field, name, is_saved: () => companies.named(state.companies, name) is not none)
}

pub fn check_company_names(state: State, id: Str, company: Company) {
  saved = state.companies.get(id)
  check_name("name", company.name, is_saved: () => saved?.name == company.name)
  for index, alias in company.aliases {
    check_name("aliases[{index}]", alias, is_saved: () => saved?.aliases.has(alias) == true)
  }
}

pub fn check_rep_name(state: State, id: Str, rep: Rep) {
  check_name("name", rep.name, is_saved: () => state.reps.get(id)?.name == rep.name)
}

pub fn check_territory_names(state: State, plan: Plan) {
  // Any saved plan may have had a name, so they're searched once for all of the names.
  index = plan.find_new_invisible(state.plans) else return
  check_name("territories[{index}].name", plan.territories[index].name, is_saved: () => false)
}
