// Starts the service. src/routes/ has the API, and state.stet has the data and the rules that every
// change has to pass.

import cores
import settings
import system
import server/auth
import server/config
import server/http
import server/members
import server/saved_state
import ./admins
import ./roles { Role }
import ./routes/absences
import ./routes/companies
import ./routes/deals
import ./routes/errors
import ./routes/limits
import ./routes/meetings
import ./routes/offers
import ./routes/reps
import ./routes/rivals
import ./routes/territories
import ./routes/users
import ./state { database }

fn add_routes(edit router: http.Router<Text>) {
  users.add_routes(edit router)
  reps.add_routes(edit router)
  absences.add_routes(edit router)
  companies.add_routes(edit router)
  territories.add_routes(edit router)
  deals.add_routes(edit router)
  offers.add_routes(edit router)
  meetings.add_routes(edit router)
  rivals.add_routes(edit router)
  router.health("/healthz", () => true)
}

fn sign_in(request: http.SignInRequest) -> auth.SignIn<Text> {
  members.identify_caller(request, database.members())
}

// HOSTS lists the names that the server answers to, and DATA is the folder for its data.
pub fn main() {
  system.private_file_modes()  // so that this machine's other users can't read what it saves
  host = settings.host("HOST") else "127.0.0.1"
  port = settings.port("PORT") else 8080
  http_config = http.Config {
    max_body: limits.max_request,
    max_kept_response: limits.max_report,
    staff_role: Role.manager.rank,
    logged_params: ["id"],
  }

  // Check the settings first, since opening the data may upgrade it, and that can't be undone.
  http_config.validate(host)
  store_options = saved_state.Options { max_change_bytes: limits.max_change }
  with saved_state.Store = database.open(store_options) {
    members.add_admin_from_env_with(
      "ADMIN_NAME",
      "ADMIN_PASSWORD",
      database,
      Role.admin.rank,
      (draft, admin) => admins.record(edit draft.state.admins, admin.id),
    )

    cores.each(config.core_count(port), _ => {
      http.serve(
        host,
        port,
        http_config,
        sign_in,
        errors.respond,
        add_routes,
        store: database.upkeep(),
      )
    })
  }
}
