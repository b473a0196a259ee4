// Helpers for the scripts that take an exam of 50 questions and 1,000 students through the built
// server. The server's path is in PROGRAM, and its address in URL.
import exec
import json { Json }
import settings
import web

pub const students = 1_000
pub const questions = 50
const password = "a long password"

data Login is Json { name: Text, password: Text }
data Session is Json { token: Text }
pub data Made is Json { id: Text }
data Question is Json { id: Text, key: Text, points: Int = 2, tests_accents: Bool = true }
data Preview is Json { revision: Int, passes_after: Int, needs_approval: List<Text> }
data Release is Json { approved_lower: List<Text> }
data History is Json { releases: List<Release> }

pub fn start() -> exec.Child {
  program = settings.program("PROGRAM") else panic("PROGRAM isn't set")
  options = exec.Start {
    output: :pipe,
    error: :inherit,
    overrides: exec.any_environment(),
    env: [
      exec.Variable { name: "ADMIN_NAME", value: "office" },
      exec.Variable { name: "ADMIN_PASSWORD", value: password },
    ],
  }

  :started(server) = exec.start(program, options) else panic("the server didn't start")
  if Exec.stream(server, :output)?.next() is none { panic("the server didn't start") }
  server
}

fn exam_json() -> Text {
  key = "(le|un|cet) [petit] élève (mange|prend) une pomme [verte] dans le jardin"
  json.object()
    .put("title", "Final")
    .put("language", "french")
    .put("pass_percent", 50)
    .put("questions", List.filled_by(questions, i => Question { id: "q{i}", key }))
    .finish()
}

// No two students give the same answer, and every second one leaves the accents out.
fn responses_csv() -> Text {
  var text = "student,{List.filled_by(questions, i => "q{i}").join(",")}\n"
  for i in 0..students {
    subject = if i % 2 == 0 { "élève" } else { "eleve" }
    text += "s{i}{",un {subject} prend une pomme dans le jardin {i}".repeat(questions)}\n"
  }

  text
}

pub fn release(api: web.Client, course: Str, exam: Str) {
  preview = api.get_json<Preview>("/courses/{course}/exams/{exam}/preview")
  if preview.passes_after != students / 2 { panic("half of the students should pass") }
  body =
    json.object().put("revision", preview.revision).put("approve_lower", preview.needs_approval)
  _ = api.post_json<Release>("/courses/{course}/exams/{exam}/releases", body.finish())
}

// Uploads the key and the answers. Returns the head's client, and the course's and the exam's ids.
pub fn create() -> (web.Client, Text, Text) {
  url = settings.url("URL") else panic("URL isn't set")
  var api = web.Client { site: web.site(url), timeout: 2m }
  token = api.post_json<Session>("/login", json.encode(Login { name: "office", password })).token
  api.auth = web.bearer_from_secret(copy token, url)

  course = api.post_json<Made>("/courses", `{"name":"French","head":"office"}`).id
  exam = api.post_json<Made>("/courses/{course}/exams", exam_json()).id
  _ = api.post(
    "/courses/{course}/exams/{exam}/responses.csv",
    :bytes("text/csv", responses_csv().into_bytes()),
  )
  (api, course, exam)
}

// With no rulings, the right accents then earn 1 and the wrong ones 0.5.
pub fn save_scheme(api: web.Client, course: Str, exam: Str) {
  scheme = `{"deductions":{"tested_accents":25,"extra_words":50}}`
  saving = web.Request { method: "PUT", body: :json(scheme) }
  _ = api.request("/courses/{course}/exams/{exam}/scheme", saving)
}

// `approvals` has how many lower grades each release approved.
pub fn check_history(api: web.Client, course: Str, exam: Str, approvals: [Int]) {
  history = api.get_json<History>("/courses/{course}/exams/{exam}/releases")
  if history.releases.map(each => each.approved_lower.size) != approvals {
    panic("the releases weren't kept")
  }
}

pub fn stop(take server: exec.Child) {
  if exec.stop(server, :term, 10s) is not :exited(0) { panic("the server didn't stop cleanly") }
}
