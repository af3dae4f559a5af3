// Expands an illustration's tags, and explains its content label and who would see it. NOTES.md
// lists the rules that must always hold, and README.md says what keeps each of them.

import cores
import settings
import system
import server/auth
import server/config
import server/http
import server/members
import server/private_rows
import server/saved_state
import ./access
import ./accounts
import ./catalog_routes
import ./preview_routes
import ./roles
import ./state { database }
import ./work_routes

// A saved work can only be read through src/access.stet.
claim never uses private_rows.read_as except [
  access.artist_for,
  access.writer_for,
  access.read_as_curator,
]

fn add_routes(edit router: http.Router<Text>) {
  accounts.add_routes(edit router)
  preview_routes.add_routes(edit router)

  // Saving a rule or explaining a work takes about half a second if every rule is involved. Each
  // meaning that's tried for a shared name, resolved or not, takes another pass over them, so such
  // a work can run out of time.
  router.with(http.Options { cpu: 5s }, group => {
    catalog_routes.add_routes(edit group)
    work_routes.add_routes(edit group)
  })

  router.health("/healthz", () => true)
}

fn sign_in(request: http.SignInRequest) -> auth.SignIn<Text> {
  members.identify_caller(request, database.members())
}

fn main() {
  system.private_file_modes()  // so that this machine's other users can't read what it saves
  host = settings.host("HOST") else "127.0.0.1"
  port = settings.port("PORT") else 8080
  http_config = http.Config { max_body: 262_144, staff_role: roles.curator, logged_params: ["id"] }

  // Check the settings first, since opening the data may upgrade it, and that can't be undone.
  http_config.validate(host)
  with saved_state.Store = database.open() {
    accounts.add_admin()
    cores.each(config.core_count(port), _ => {
      http.serve(
        host,
        port,
        http_config,
        sign_in,
        http.coded_errors,
        add_routes,
        store: database.upkeep(),
      )
    })
  }
}
