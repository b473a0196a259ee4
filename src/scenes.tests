// Helpers for the tests that run the real server on a simulated network, disk and clock.
import json
import server/scenarios { Reply, TestClient, anonymous, as_user }
import ./main

pub fn with_server(scene: fn()) {
  scenarios.run(main.main, settings: ["ADMIN_NAME=office", "ADMIN_PASSWORD=office password"], scene)
}

pub fn sign_up(name: Str) -> TestClient { enter("/join", name) }

pub fn log_in(name: Str) -> TestClient { enter("/login", name) }

fn enter(path: Str, name: Str) -> TestClient {
  as_user(name).with_login(anonymous().post(path, "name={name}&password={name}+password", :form))
}

// `path` is where the course's routes begin.
pub data Course { path: Text, head: TestClient, instructor: TestClient }

// Creates a course whose head is called `name`, and whose instructor is called `{name}-ta`.
pub fn new_course(name: Str) -> Course {
  (head, instructor) = (sign_up(name), sign_up("{name}-ta"))
  body = json.object().put("name", "French with {name}").put("head", name).finish()
  path = "/courses/{log_in("office").post("/courses", body).text_at("id")}"
  expect head.put("{path}/instructors", instructors(["{name}-ta"])).status() == 200
  Course { path, head, instructor }
}

pub fn instructors(names: List<Text>) -> Text { json.object().put("instructors", names).finish() }

// Three questions, worth 2, 2 and 1 points, of which only the first tests accents.
pub const quiz = `{"title":"Quiz","language":"french","pass_percent":60,"questions":[`
  + `{"id":"q1","key":"[un] élève","points":2,"tests_accents":true},`
  + `{"id":"q2","key":"(le|un) café [noir]","points":2,"tests_accents":false},`
  + `{"id":"q3","key":"nous parlons","points":1,"tests_accents":false}]}`

// An exam whose one question, q1, is worth 2 points and has its pass at 1.
pub fn one_question(language: Str, key: Str, tests_accents: Bool = true) -> Text {
  question = json.object()
    .put("id", "q1")
    .put("key", key)
    .put("points", 2)
    .put("tests_accents", tests_accents)
  `{"title":"Quiz","language":"`
    + language
    + `","pass_percent":50,"questions":[`
    + question.finish()
    + "]}"
}

// Returns the new exam's path.
pub fn Course.add_exam(self, body: Str) -> Text {
  "{@path}/exams/{@instructor.post("{@path}/exams", body).text_at("id")}"
}

pub fn Course.add_quiz(self) -> Text { @add_exam(quiz) }

// Each row is a student's id, and then their answers to q1, q2 and so on, separated by slashes.
pub fn responses(rows: [Str]) -> Text {
  objects = rows.map(row => {
    cells = row.split('/').list()
    var answers = json.object()
    for at in 1..cells.size { answers = answers.put("q{at}", cells[at]) }
    json.object().put("student", cells[0]).object("answers", answers).finish()
  })

  `{"responses":[` + objects.join(",") + "]}"
}

// Each row is a question, its group's differences and its points, as in "q1 accents+endings 0.5".
pub fn rulings(rows: [Str]) -> Text {
  objects = rows.map(row => {
    [question, group, points] = row.words().list() else panic("a ruling has three parts")
    kinds = json.encode(group.split('+').map(kind => "{kind}"))
    `{"question":"` + question + `","differences":` + kinds + `,"points":` + points + "}"
  })

  `{"rulings":[` + objects.join(",") + "]}"
}

// The row is a student, a question and the points, as in "s1 q1 1.5".
pub fn appeal(row: Str) -> Text {
  [student, question, points] = row.words().list() else panic("an appeal has three parts")
  `{"student":"` + student + `","question":"` + question + `","points":` + points + "}"
}

pub const usual_scheme = `{"deductions":{"capitals":0,"punctuation":0,"accents":0,`
  + `"tested_accents":25,"articles":25,"endings":50}}`

pub fn release_body(revision: Int, approved: List<Text> = []) -> Text {
  json.object().put("revision", revision).put("approve_lower", approved).finish()
}

// Has the head preview the exam and commit what they saw.
pub fn Course.release(self, exam: Str, approved: List<Text> = []) -> Reply {
  revision = @head.get("{exam}/preview").int_at("revision")
  @head.post("{exam}/releases", release_body(revision, approved))
}

// Returns the path of a quiz in which a and b have 4 points, c has 5 and d has 2, none released
// yet.
pub fn Course.add_marked_quiz(self) -> Text {
  exam = @add_quiz()
  rows = [
    "a/élève/le cafe",
    "b/élève/le cafe",
    "c/élève/le café/nous parlons",
    "d/eleve//nous parlons",
  ]
  expect @instructor.post("{exam}/responses", responses(rows)).status() == 200
  expect @instructor.post("{exam}/rulings", rulings(["q1 accents 1", "q2 accents 2"])).status()
    == 200
  exam
}

// An exam in a course of its own. The instructor makes every request, apart from a release.
pub data Sitting { course: Course, exam: Text }

pub fn Sitting.new(body: Str) -> Sitting {
  course = new_course("ann")
  Sitting { exam: course.add_exam(body), course }
}

pub fn Sitting.get(self, route: Str) -> Reply { @course.instructor.get("{@exam}/{route}") }

pub fn Sitting.post(self, route: Str, body: Str) -> Reply {
  @course.instructor.post("{@exam}/{route}", body)
}

pub fn Sitting.put(self, route: Str, body: Str) -> Reply {
  @course.instructor.put("{@exam}/{route}", body)
}

pub fn Sitting.release(self, approved: List<Text> = []) -> Reply {
  @course.release(@exam, approved)
}

// The helpers that return nothing expect their change to be saved.
pub fn Sitting.upload(self, rows: [Str]) {
  expect @post("responses", responses(rows)).status() == 200
}

// The answers are those of s1, s2 and so on.
pub fn Sitting.upload_numbered(self, answers: [Str]) {
  for at, answer in answers { @upload(["s{at + 1}/{answer}"]) }
}

pub fn Sitting.remove(self, student: Str) {
  expect @course.instructor.delete("{@exam}/responses/{student}").status() == 200
}

pub fn Sitting.rule(self, rows: [Str]) { expect @post("rulings", rulings(rows)).status() == 200 }

pub fn Sitting.settle(self, row: Str) { expect @post("appeals", appeal(row)).status() == 200 }

pub fn Sitting.replace_scheme(self, body: Str) { expect @put("scheme", body).status() == 200 }

pub fn Sitting.replace_key(self, body: Str) {
  expect @course.instructor.put(@exam, body).status() == 200
}

// Each student's draft points for the question at that position, before any release.
pub fn Sitting.earned(self, question: Int = 0) -> Text {
  shown = @get("preview")
  points = List.filled_by(shown.int_at("students"), i => {
    shown.json_at("changes.{i}.marks.{question}.after.points")
  })

  points.join(" ")
}
