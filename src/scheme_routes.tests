import server/scenarios { kill, Reply, start }
import ./scenes { Course, new_course, responses, sign_up, usual_scheme, with_server }

with scenarios

const no_scheme = `{"deductions":{}}`

const one_question = `{"title":"Café","language":"french","pass_percent":50,"questions":[`
  + `{"id":"q1","key":"le café noir","points":2,"tests_accents":true}]}`

// Returns the path of a new exam with the usual scheme, in which s1, s2 and so on wrote `answers`.
fn add_exam(course: Course, answers: [Str], key: Str = one_question) -> Text {
  ta = course.instructor
  exam = "{course.path}/exams/{ta.post("{course.path}/exams", key).text_at("id")}"
  expect ta.put("{exam}/scheme", usual_scheme).status() == 200
  for at, answer in answers {
    expect ta.post("{exam}/responses", responses(["s{at + 1}/{answer}"])).status() == 200
  }

  exam
}

// Expects the trial and the save to be refused alike, and to change nothing.
fn refusal_of(course: Course, exam: Str, scheme: Str) -> Reply {
  (ta, paths) = (course.instructor, ["{exam}", "{exam}/scheme"])
  before = paths.map(path => ta.get(path).body)
  (tried, saved) = (ta.post("{exam}/scheme/preview", scheme), ta.put("{exam}/scheme", scheme))
  expect tried.status() == saved.status() and tried.body == saved.body
  expect paths.map(path => ta.get(path).body) == before
  saved
}

test "a scheme starts empty, is replaced whole, and outlasts a restart" {
  with_server(() => {
    course = new_course("ann")
    (ta, exam) = (course.instructor, course.add_quiz())
    expect ta.get("{exam}/scheme").body == no_scheme

    saved = ta.put("{exam}/scheme", usual_scheme)
    expect saved.int_at("revision") == 2 and exam.ends_with(saved.text_at("id"))
    shorter = `{"deductions":{"tested_accents":0.01,"different_words":100.00}}`
    expect course.head.put("{exam}/scheme", shorter).int_at("revision") == 3

    kill()
    start([])
    expect ta.get("{exam}/scheme").body == shorter
    expect ta.put("{exam}/scheme", no_scheme).int_at("revision") == 4
    expect ta.get("{exam}/scheme").body == no_scheme
  })
}

test "a scheme has to charge for tested accents, even if no question tests them" {
  key = one_question.replace("true", each("true", "false"))
  with_server(() => {
    course = new_course("ann")
    exam = add_exam(course, [], key)
    for scheme in [`{"deductions":{"capitals":0}}`, `{"deductions":{"tested_accents":0}}`] {
      refusal = refusal_of(course, exam, scheme)
      expect refusal.status() == 409 and refusal.text_at("error") == "accent_ignored"
      expect refusal.text_at("field") == "deductions.tested_accents"
    }
  })
}

test "a scheme with any other name or value is refused" {
  with_server(() => {
    course = new_course("ann")
    exam = add_exam(course, [])
    for bad in [`50,"grammar":10`, `50,"endings":10`, "-1", "100.01", "12.345", "null", `"half"`] {
      expect refusal_of(course, exam, usual_scheme.replace("50", bad)).status() == 400
    }

    for bad in [`{}`, `{"deductions":null}`, `{"deductions":[]}`] {
      expect refusal_of(course, exam, bad).status() == 400
    }
  })
}

test "a deduction may be in quotes, as points may" {
  with_server(() => {
    course = new_course("ann")
    (ta, exam) = (course.instructor, add_exam(course, []))
    expect ta.put("{exam}/scheme", usual_scheme.replace("50", `"12.5"`)).status() == 200
    expect ta.get("{exam}/scheme").json_at("deductions.endings") == "12.50"
    expect refusal_of(course, exam, usual_scheme.replace("50", `"101"`)).status() == 400
  })
}

test "nobody outside a course finds its scheme" {
  with_server(() => {
    (exam, outsider) = (add_exam(new_course("ann"), []), sign_up("cy"))
    expect outsider.get("{exam}/scheme").status() == 404
    expect outsider.put("{exam}/scheme", usual_scheme).status() == 404
    expect outsider.post("{exam}/scheme/preview", usual_scheme).status() == 404
  })
}
