// Promotes content from staging to production. NOTES.md lists the rules that must always hold.

import cores
import error
import settings
import system
import server/auth
import server/config
import server/http
import server/members
import server/saved_state
import server/saved_state_disk
import ./accounts
import ./copy_back
import ./differences
import ./plans
import ./production
import ./refusal
import ./reversal
import ./roles { Role }
import ./staging
import ./state { database }

fn add_routes(edit router: http.Router<Text>) {
  accounts.add_routes(edit router)
  staging.add_routes(edit router)
  production.add_routes(edit router)
  plans.add_routes(edit router)
  reversal.add_routes(edit router)
  differences.add_routes(edit router)
  copy_back.add_routes(edit router)
  router.health("/healthz", () => true)
}

fn sign_in(request: http.SignInRequest) -> auth.SignIn<Text> {
  members.identify_caller(request, database.members())
}

fn respond_to_failure(request: http.Request, failure: error.Error) -> http.Response {
  refusal.respond(request, reversal.out_of_memory(request, failure) else failure)
}

// HOSTS lists the names that the server answers to, and DATA is the folder for its data.
fn main() {
  system.private_file_modes()  // so that this machine's other users can't read what it saves
  host = settings.host("HOST") else "127.0.0.1"
  port = settings.port("PORT") else 8080

  http_config = http.Config {
    max_body: 1 << 20,
    staff_role: Role.admin.level,
    logged_params: ["id"],  // The log shows each write's :id, so it mustn't be a secret.
  }

  // Check the settings first, since opening the data may upgrade it, and that can't be undone.
  http_config.validate(host)
  with saved_state.Store = saved_state_disk.open(database, reversal.store_options) {
    accounts.add_admin_from_env()
    cores.each(config.core_count(port), _ => {
      http.serve(
        host,
        port,
        http_config,
        sign_in,
        respond_to_failure,
        add_routes,
        store: database.upkeep(),
      )
    })
  }
}
