// A service that groups students' written answers by how they differ from the key, and previews
// the grades before a course head commits them. NOTES.md has the rules that must always hold.
import cores
import error
import json { Json }
import settings
import system
import server/auth
import server/config
import server/http
import server/members
import server/saved_state
import ./accounts
import ./appeal_routes
import ./courses
import ./exam_routes
import ./grade_routes
import ./response_routes
import ./ruling_routes
import ./scheme_routes
import ./state { administrator_role, database }

fn add_routes(edit router: http.Router<Text>) {
  accounts.add_routes(edit router)
  courses.add_routes(edit router)
  exam_routes.add_routes(edit router)
  response_routes.add_routes(edit router)
  ruling_routes.add_routes(edit router)
  scheme_routes.add_routes(edit router)
  appeal_routes.add_routes(edit router)
  grade_routes.add_routes(edit router)
  router.health("/healthz", () => true)
}

fn sign_in(request: http.SignInRequest) -> auth.SignIn<Text> {
  members.identify_caller(request, database.members())
}

data Refusal is Json { error: Text, message: Text, field: Text }

// `coded_errors` leaves out a sentence, which is how `accent_ignored` names students.
fn errors(request: http.Request, failure: error.Error) -> http.Response {
  code = failure.client_code()
  if code == "accent_ignored" and failure.sentence() is some((sentence, values)) {
    var message = sentence
    for (name, value) in values { message = message.replace("\{{name}}", value) }
    refusal = Refusal { error: code, message, field: error.field_of(failure) }
    return http.json(failure.status, json.encode(refusal))
  }

  http.coded_errors(request, failure)
}

pub fn main() {
  system.private_file_modes()  // so that this machine's other users can't read the grades
  host = settings.host("HOST") else "127.0.0.1"
  port = settings.port("PORT") else 8080
  http_config = http.Config { max_body: 65_536, staff_role: administrator_role }

  // Check the settings first, since opening the data may upgrade it, and that can't be undone.
  http_config.validate(host)
  with saved_state.Store = database.open() {
    members.add_admin_from_env("ADMIN_NAME", "ADMIN_PASSWORD", database, role: administrator_role)
    cores.each(config.core_count(port), _ => {
      http.serve(host, port, http_config, sign_in, errors, add_routes, store: database.upkeep())
    })
  }
}
