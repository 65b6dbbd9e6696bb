// A service that tells growers which fields need water, how much and how soon. NOTES.md lists the
// rules that must always hold, and README.md says what checks each one.
import cores
import settings
import system
import server/auth
import server/config
import server/http
import server/members
import server/private_rows
import server/saved_state
import ./access
import ./roles
import ./routes/deletes
import ./routes/fields
import ./routes/people
import ./routes/pumps
import ./routes/records
import ./routes/reports
import ./routes/tables
import ./routes/weather
import ./state { database }

// A farm's rows can only be read for its grower. That takes this claim and those in access.stet.
claim never uses private_rows.read_as except [access.viewer_for, access.writer_for]

fn add_routes(edit router: http.Router<Text>) {
  people.add_routes(edit router)
  tables.add_routes(edit router)
  pumps.add_routes(edit router)
  fields.add_routes(edit router)
  weather.add_routes(edit router)
  records.add_routes(edit router)
  reports.add_routes(edit router)
  router.health("/healthz", () => true)
}

fn sign_in(request: http.SignInRequest) -> auth.SignIn<Text> {
  members.identify_caller(request, database.members())
}

// Deleting one sensor's readings may rewrite all of a field that's at its grower's quotas, which is
// about 85 MiB.
const store_options = saved_state.Options { max_change_bytes: 128 << 20 }

// HOSTS lists the names that the server answers to, and DATA is the folder for its data.
fn main() {
  system.private_file_modes()  // so that this machine's other users can't read what it saves
  host = settings.host("HOST") else "127.0.0.1"
  port = settings.port("PORT") else 8080

  http_config = http.Config {
    max_body: 65_536,
    staff_role: roles.admin_rank,
    logged_params: ["id"],  // The log shows each write's :id, so it mustn't be a secret.

    // While the store rewrites its log, any write may have to copy the largest change, and that
    // can take all of the usual 250 ms.
    cpu: 1s,
  }

  // Check the settings first, since opening the data may upgrade it, and that can't be undone.
  http_config.validate(host)
  with saved_state.Store = database.open(store_options) {
    members.add_admin_from_env("ADMIN_NAME", "ADMIN_PASSWORD", database, roles.admin_rank)
    cores.each(config.core_count(port), _ => {
      http.serve(
        host,
        port,
        http_config,
        sign_in,
        http.coded_errors,
        add_routes,
        store: database.upkeep(),
        order: deletes.StrictDeletes {},
      )
    })
  }
}
