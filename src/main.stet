// A service that arranges a buyer's tour of homes with their occupants. NOTES.md lists what must
// always hold, and README.md says what makes sure of each.

import cores
import settings
import system
import server/auth
import server/config
import server/http
import server/members
import server/private_rows
import server/saved_state
import ./access
import ./accounts
import ./agent_routes
import ./home_routes
import ./inbox
import ./managers
import ./privacy
import ./state { database }
import ./tour_routes
import ./upkeep

// A buyer's name can only be read for the signed-in agent who saved it. That takes this claim and
// the one on `access.buyer`.
claim never uses private_rows.read_as except [access.buyer]

// A member's role is only ever taken away, so a manager who has been replaced never gets it back.
claim before members.set_role(role: given) { given < state.manager_role }

fn add_routes(edit router: http.Router<Text>) {
  accounts.add_routes(edit router)
  agent_routes.add_routes(edit router)
  home_routes.add_routes(edit router)
  tour_routes.add_routes(edit router)
  inbox.add_routes(edit router)
  upkeep.add_jobs(edit router)
  router.health("/healthz", () => true)
}

fn sign_in(request: http.SignInRequest) -> auth.SignIn<Text> {
  members.identify_caller(request, database.members())
}

// HOSTS lists the names that the server answers to, and DATA is the folder for its data. ADMIN_NAME
// and ADMIN_PASSWORD add a manager, in place of any earlier one.
fn main() {
  system.private_file_modes()  // so that this machine's other users can't read what it saves
  host = settings.host("HOST") else "127.0.0.1"
  port = settings.port("PORT") else 8080

  http_config = http.Config {
    max_body: 65_536,
    staff_role: state.manager_role,
    logged_params: ["id"],  // The log shows each write's :id, so it mustn't be a secret.
  }

  // Check the settings first, since opening the data may upgrade it, and that can't be undone.
  http_config.validate(host)
  with saved_state.Store = database.open() {
    managers.replace_from_settings()

    // Up to four cores serve requests. They share what's provided above, and each has its own
    // copy of anything that's created inside this call.
    cores.each(config.core_count(port), _ => {
      http.serve(
        host,
        port,
        http_config,
        sign_in,
        http.coded_errors,
        add_routes,
        store: database.upkeep(),
      )
    })
  }
}
