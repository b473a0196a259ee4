// Takes an exam of 50 questions and 1,000 students through the built server, from its key to a
// regrade by rulings, one by a scheme and one by appeals, and kills the server on the way. The
// server's path is in PROGRAM, and its address in URL.
import exec
import json { Json }
import settings
import web

const students = 1_000
const questions = 50
const password = "a long password"

data Login is Json { name: Text, password: Text }
data Session is Json { token: Text }
data Made is Json { id: Text }
data Question is Json { id: Text, key: Text, points: Int = 2, tests_accents: Bool = true }
data Group { differences: List<Text> }
data QuestionGroups { question: Text, groups: List<Group> }
data Groups is Json { questions: List<QuestionGroups> }
data Ruling { question: Text, differences: List<Text>, points: Int? }
Ruling is Json { writes_null = true }
type Points = Decimal(2)
data Appeal is Json { student: Text, question: Text, points: Points }
data Appeals is Json { appeals: List<Appeal> }
data Trial is Json { waiting: Int }
data Preview is Json { revision: Int, passes_after: Int, needs_approval: List<Text> }
data Release is Json { approved_lower: List<Text> }
data History is Json { releases: List<Release> }

fn start() -> exec.Child {
  program = settings.program("PROGRAM") else panic("PROGRAM isn't set")
  options = exec.Start {
    output: :pipe,
    error: :inherit,
    overrides: exec.any_environment(),
    env: [
      exec.Variable { name: "ADMIN_NAME", value: "office" },
      exec.Variable { name: "ADMIN_PASSWORD", value: password },
    ],
  }

  :started(server) = exec.start(program, options) else panic("the server didn't start")
  if Exec.stream(server, :output)?.next() is none { panic("the server didn't start") }
  server
}

fn exam_json() -> Text {
  key = "(le|un|cet) [petit] élève (mange|prend) une pomme [verte] dans le jardin"
  json.object()
    .put("title", "Final")
    .put("language", "french")
    .put("pass_percent", 50)
    .put("questions", List.filled_by(questions, i => Question { id: "q{i}", key }))
    .finish()
}

// No two students give the same answer, and every second one leaves the accents out.
fn responses_csv() -> Text {
  var text = "student,{List.filled_by(questions, i => "q{i}").join(",")}\n"
  for i in 0..students {
    subject = if i % 2 == 0 { "élève" } else { "eleve" }
    text += "s{i}{",un {subject} prend une pomme dans le jardin {i}".repeat(questions)}\n"
  }

  text
}

// New answers to q1, which all differ in nothing but accents. The last word isn't the key's.
fn variants_csv() -> Text {
  var text = "student,q1\n"
  for i in 0..students {
    subject = if i % 2 == 0 { "élève" } else { "eleve" }
    word = i.to_radix(2, 10).replace("0", "o").replace("1", "ô")
    text += "s{i},un {subject} prend une pomme dans le jardin {word}\n"
  }

  text
}

// Gives `points` to each group whose accents are right, and 0 to the rest.
fn rulings_json(groups: Groups, points: Int) -> Text {
  rulings = groups.questions.flat_map(each => each.groups.map(group => Ruling {
    question: each.question,
    differences: group.differences,
    points: if group.differences.has("accents") { 0 } else { points },
  }))

  json.object().put("rulings", rulings).finish()
}

// Gives `points` to every set of differences, on every question, or withdraws them all.
fn every_ruling_json(points: Int?) -> Text {
  kinds = "accents capitals punctuation articles word_order endings spelling missing_words "
    + "extra_words different_words"
  var sets: List<List<Text>> = [[]]
  for kind in kinds.words() { sets.append(sets.map(set => set + ["{kind}"])) }

  var rulings = List<Ruling>()
  for i in 0..questions {
    for differences in sets[1..] {
      rulings.push(Ruling { question: "q{i}", differences, points })
    }
  }

  json.object().put("rulings", rulings).finish()
}

fn release(api: web.Client, course: Str, exam: Str) {
  preview = api.get_json<Preview>("/courses/{course}/exams/{exam}/preview")
  if preview.passes_after != students / 2 { panic("half of the students should pass") }
  body =
    json.object().put("revision", preview.revision).put("approve_lower", preview.needs_approval)
  _ = api.post_json<Release>("/courses/{course}/exams/{exam}/releases", body.finish())
}

// Returns the status of the reply to an appeal for the last student, who has a wrong accent in q1.
fn try_appeal(api: web.Client, course: Str, exam: Str, points: Points) -> Int {
  body = json.encode(Appeal { student: "s{students - 1}", question: "q1", points })
  call = web.Request { method: "POST", body: :json(body) }
  :response(reply) = api.send("/courses/{course}/exams/{exam}/appeals", call) else panic("no reply")
  reply.status
}

fn main() {
  url = settings.url("URL") else panic("URL isn't set")
  var api = web.Client { site: web.site(url), timeout: 2m }, server = start()
  token = api.post_json<Session>("/login", json.encode(Login { name: "office", password })).token
  api.auth = web.bearer_from_secret(copy token, url)

  course = api.post_json<Made>("/courses", `{"name":"French","head":"office"}`).id
  exam = api.post_json<Made>("/courses/{course}/exams", exam_json()).id
  _ = api.post(
    "/courses/{course}/exams/{exam}/responses.csv",
    :bytes("text/csv", responses_csv().into_bytes()),
  )
  groups = api.get_json<Groups>("/courses/{course}/exams/{exam}/groups")
  if groups.questions.any(each => each.groups.size != 2) { panic("each question has two groups") }

  _ = api.post_json<Made>("/courses/{course}/exams/{exam}/rulings", every_ruling_json(0))
  for points in [2, 1] {
    _ = api.post_json<Made>("/courses/{course}/exams/{exam}/rulings", rulings_json(groups, points))
    release(api, course, exam)
    _ = exec.stop(server, :kill, 0s)
    server = start()
  }

  scheme = `{"deductions":{"tested_accents":25,"extra_words":50}}`
  saving = web.Request { method: "PUT", body: :json(scheme) }
  _ = api.request("/courses/{course}/exams/{exam}/scheme", saving)
  _ = api.post_json<Made>("/courses/{course}/exams/{exam}/rulings", every_ruling_json(none))
  removal =
    api.post_json<Trial>("/courses/{course}/exams/{exam}/scheme/preview", `{"deductions":{}}`)
  if removal.waiting != students * questions { panic("only the scheme should mark the answers") }
  release(api, course, exam)

  // Everyone appeals one answer. Only those with the right accents may have full points for it.
  appeals = List.filled_by(students, i => {
    Appeal { student: "s{i}", question: "q0", points: if i % 2 == 0 { 2 } else { 1.99 } }
  })

  for appeal in appeals {
    _ = api.post_json<Made>("/courses/{course}/exams/{exam}/appeals", json.encode(appeal))
  }

  listed = api.get_json<Appeals>("/courses/{course}/exams/{exam}/appeals").appeals
  if listed != appeals.sorted_by(appeal => appeal.student) { panic("each appeal should be listed") }

  // An appeal is weighed against the whole class, in which the right accents earn 1.
  _ = api.post(
    "/courses/{course}/exams/{exam}/responses.csv",
    :bytes("text/csv", variants_csv().into_bytes()),
  )
  if try_appeal(api, course, exam, 1) != 409 { panic("a wrong accent shouldn't earn as much") }
  if try_appeal(api, course, exam, 0.99) != 200 { panic("a wrong accent may earn less") }
  release(api, course, exam)

  history = api.get_json<History>("/courses/{course}/exams/{exam}/releases")
  if history.releases.map(each => each.approved_lower.size) != [0, students / 2, 0, 0] {
    panic("the releases weren't kept")
  }

  if exec.stop(server, :term, 10s) is not :exited(0) { panic("the server didn't stop cleanly") }
}
