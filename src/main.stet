// An issue discussion service that folds "me too" comments into a table of who is affected.

import cores
import settings
import system
import server/auth
import server/config
import server/http
import server/members
import server/saved_state
import server/saved_state_disk
import ./access
import ./accounts
import ./affected
import ./comments
import ./corrections
import ./inbox
import ./issues
import ./state { database }

fn add_routes(edit router: http.Router<Text>) {
  accounts.add_routes(edit router)
  issues.add_routes(edit router)
  comments.add_routes(edit router)
  corrections.add_routes(edit router)
  affected.add_routes(edit router)
  inbox.add_routes(edit router)
  router.health("/healthz", () => true)
}

fn sign_in(request: http.SignInRequest) -> auth.SignIn<Text> {
  members.identify_caller(request, database.members())
}

// HOSTS lists the names that the server answers to, and DATA is the folder for its data.
fn main() {
  system.private_file_modes()  // so that this machine's other users can't read what it saves
  host = settings.host("HOST") else "127.0.0.1"
  port = settings.port("PORT") else 8080
  library = comments.Library { name: copy Str(settings.text("LIBRARY") else "") }

  http_config = http.Config {
    max_body: 400_000,  // JSON may take six bytes for each of a comment's.
    staff_role: access.maintainer_role,
    logged_params: ["issue", "number"],
  }

  // Check the settings first, since opening the data may upgrade it, and that can't be undone.
  http_config.validate(host)
  with saved_state.Store = saved_state_disk.open(database),
      settings.Given = settings.give(library) {
    members.add_admin_from_env("OWNER_NAME", "OWNER_PASSWORD", database, access.owner_role)

    // Up to four cores serve requests. They share what's provided above, and each has its own
    // copy of anything that's created inside this call.
    cores.each(config.core_count(port), _ => {
      http.serve(
        host,
        port,
        http_config,
        sign_in,
        http.coded_errors,
        add_routes,
        store: database.upkeep(),
      )
    })
  }
}
