// A service that shows where a programming lab's students are stuck. NOTES.md lists the rules that
// must always hold.

import cores
import settings
import system
import server/auth
import server/config
import server/http
import server/members
import server/private_rows
import server/saved_state
import ./access
import ./accounts
import ./alerts
import ./attempts
import ./checker_keys
import ./labs
import ./progress
import ./reports
import ./roles { Role }
import ./state { database }
import ./students
import ./visits

// No route can look inside a student's progress or a visit except through these, whose claims say
// for whom. The rules show nothing to anyone.
claim never uses private_rows.read_as except [
  access.read_work,
  access.Checker.record,
  access.visit,
  state.State.rules,
]

claim never uses private_rows.Private.read_for_index except [
  state.ProgressIndexes.add_keys,
  state.VisitIndexes.add_keys,
]

// Nor can one make or change progress except by saving an attempt, so the claims on these cover
// every route. `for_staff` can only make a visit.
claim never uses progress.Progress.record except [access.Checker.record]
claim never uses private_rows.Private.new except [access.Checker.record, access.for_staff]
claim never uses access.Checker.record except [attempts.save]

fn add_routes(edit router: http.Router<Text>) {
  accounts.add_routes(edit router)
  labs.add_routes(edit router)
  checker_keys.add_routes(edit router)
  attempts.add_routes(edit router)
  students.add_routes(edit router)
  reports.add_routes(edit router)
  alerts.add_routes(edit router)
  visits.add_routes(edit router)
  router.health("/healthz", () => true)
}

fn sign_in(request: http.SignInRequest) -> auth.SignIn<Text> {
  members.identify_caller(request, database.members())
}

// The lab's machines are shared, and people forget to log out. This doesn't apply to a checker's
// key.
const session_lifetime = 12h

pub fn main() {
  system.private_file_modes()  // so that this machine's other users can't read what it saves
  host = settings.host("HOST") else "127.0.0.1"
  port = settings.port("PORT") else 8080
  http_config = http.Config {
    max_body: 65_536,
    staff_role: Role.assistant.rank,
    logged_params: ["lab"],
  }

  // Check the settings first, since opening the data may upgrade it, and that can't be undone.
  http_config.validate(host)
  options = saved_state.Options { members: members.Options { lifetime: session_lifetime } }
  with saved_state.Store = database.open(options) {
    members.add_admin_from_env(
      "INSTRUCTOR_NAME",
      "INSTRUCTOR_PASSWORD",
      database,
      Role.instructor.rank,
    )
    cores.each(config.core_count(port), _ => {
      http.serve(
        host,
        port,
        http_config,
        sign_in,
        http.coded_errors,
        add_routes,
        store: database.upkeep(),
      )
    })
  }
}
