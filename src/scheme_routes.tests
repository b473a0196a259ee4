import server/scenarios { kill, Reply, start }
import ./scenes {
  Course, new_course, release_body, responses, rulings, sign_up, usual_scheme, with_server,
}

with scenarios

const no_scheme = `{"deductions":{}}`

const one_question = `{"title":"Café","language":"french","pass_percent":50,"questions":[`
  + `{"id":"q1","key":"le café noir","points":2,"tests_accents":true}]}`

// Returns the path of a new exam with the usual scheme, in which s1, s2 and so on wrote `answers`.
fn add_exam(course: Course, answers: [Str], key: Str = one_question) -> Text {
  ta = course.instructor
  exam = "{course.path}/exams/{ta.post("{course.path}/exams", key).text_at("id")}"
  expect ta.put("{exam}/scheme", usual_scheme).status() == 200
  for at, answer in answers {
    expect ta.post("{exam}/responses", responses(["s{at + 1}/{answer}"])).status() == 200
  }

  exam
}

// Expects the trial and the save to be refused alike, and to change nothing.
fn refusal_of(course: Course, exam: Str, scheme: Str) -> Reply {
  (ta, paths) = (course.instructor, ["{exam}", "{exam}/scheme"])
  before = paths.map(path => ta.get(path).body)
  (tried, saved) = (ta.post("{exam}/scheme/preview", scheme), ta.put("{exam}/scheme", scheme))
  expect tried.status() == saved.status() and tried.body == saved.body
  expect paths.map(path => ta.get(path).body) == before
  saved
}

test "a scheme starts empty, is replaced whole, and outlasts a restart" {
  with_server(() => {
    course = new_course("ann")
    (ta, exam) = (course.instructor, course.add_quiz())
    expect ta.get("{exam}/scheme").body == no_scheme

    saved = ta.put("{exam}/scheme", usual_scheme)
    expect saved.int_at("revision") == 2 and exam.ends_with(saved.text_at("id"))
    shorter = `{"deductions":{"tested_accents":0.01,"different_words":100.00}}`
    expect course.head.put("{exam}/scheme", shorter).int_at("revision") == 3

    kill()
    start([])
    expect ta.get("{exam}/scheme").body == shorter
    expect ta.put("{exam}/scheme", no_scheme).int_at("revision") == 4
    expect ta.get("{exam}/scheme").body == no_scheme
  })
}

test "a scheme has to charge for tested accents, even if no question tests them" {
  key = one_question.replace("true", each("true", "false"))
  with_server(() => {
    course = new_course("ann")
    exam = add_exam(course, [], key)
    for scheme in [`{"deductions":{"capitals":0}}`, `{"deductions":{"tested_accents":0}}`] {
      refusal = refusal_of(course, exam, scheme)
      expect refusal.status() == 409 and refusal.text_at("error") == "accent_ignored"
      expect refusal.text_at("field") == "deductions.tested_accents"
    }
  })
}

test "a scheme with any other name or value is refused" {
  with_server(() => {
    course = new_course("ann")
    exam = add_exam(course, [])
    for bad in [`50,"grammar":10`, `50,"endings":10`, "-1", "100.01", "12.345", "null", `"half"`] {
      expect refusal_of(course, exam, usual_scheme.replace("50", bad)).status() == 400
    }

    for bad in [`{}`, `{"deductions":null}`, `{"deductions":[]}`] {
      expect refusal_of(course, exam, bad).status() == 400
    }
  })
}

test "a deduction may be in quotes, as points may" {
  with_server(() => {
    course = new_course("ann")
    (ta, exam) = (course.instructor, add_exam(course, []))
    expect ta.put("{exam}/scheme", usual_scheme.replace("50", `"12.5"`)).status() == 200
    expect ta.get("{exam}/scheme").json_at("deductions.endings") == "12.50"
    expect refusal_of(course, exam, usual_scheme.replace("50", `"101"`)).status() == 400
  })
}

test "nobody outside a course finds its scheme" {
  with_server(() => {
    (exam, outsider) = (add_exam(new_course("ann"), []), sign_up("cy"))
    expect outsider.get("{exam}/scheme").status() == 404
    expect outsider.put("{exam}/scheme", usual_scheme).status() == 404
    expect outsider.post("{exam}/scheme/preview", usual_scheme).status() == 404
  })
}

// Each student's draft points for one question, before any release.
fn earned(course: Course, exam: Str, question: Int = 0) -> Text {
  shown = course.head.get("{exam}/preview")
  List
    .filled_by(shown.int_at("students"), i => {
      shown.json_at("changes.{i}.marks.{question}.after.points")
    })
    .join(" ")
}

// The points and the source of each of one question's groups.
fn listed_groups(course: Course, exam: Str, question: Int = 0) -> List<Text> {
  (shown, groups) = (course.instructor.get("{exam}/groups"), "questions.{question}.groups")
  List.filled_by(shown.int_at("{groups}.size"), i => {
    source = shown.json_at("{groups}.{i}.source").replace(`"`, "")
    "{shown.json_at("{groups}.{i}.points")} {source}"
  })
}

fn rule(course: Course, exam: Str, rows: [Str]) -> Reply {
  course.instructor.post("{exam}/rulings", rulings(rows))
}

fn two_questions() -> Text {
  one_question.replace("]", `,{"id":"q2","key":"le café noir","points":2,"tests_accents":false}]`)
}

test "a scheme marks a whole exam without any ruling" {
  with_server(() => {
    course = new_course("ann")
    written = ["Le café noir.", "le cafe noir", "la café noirs", "La cafe noirs."]
    twice = written.map(answer => "{answer}/{answer}")
    exam = add_exam(course, twice.map(row => row[..]), two_questions())

    expect earned(course, exam) == "2.00 1.50 0.50 0.00"
    expect earned(course, exam, question: 1) == "2.00 2.00 0.50 0.50"
    expect listed_groups(course, exam)
      == ["2.00 scheme", "1.50 scheme", "0.50 scheme", "0.00 scheme"]
    expect listed_groups(course, exam, question: 1)
      == ["2.00 scheme", "2.00 scheme", "0.50 scheme", "0.50 scheme"]
    expect course.head.get("{exam}/preview").int_at("waiting") == 0
    expect course.release(exam).status() == 201
  })
}

test "a kind that isn't listed waits for one ruling, which the scheme takes to other groups" {
  with_server(() => {
    course = new_course("ann")
    exam = add_exam(course, ["le noir café", "Le noir café.", "le noir cafe"])
    expect listed_groups(course, exam) == ["null null", "null null", "null null"]
    expect course.release(exam).text_at("error") == "rulings_needed"

    expect rule(course, exam, ["q1 word_order 1.5"]).status() == 200
    expect earned(course, exam) == "1.50 1.50 1.00"
    expect listed_groups(course, exam) == ["1.50 ruling", "1.50 scheme", "1.00 scheme"]

    expect course.instructor.put("{exam}/scheme", no_scheme).status() == 200
    expect earned(course, exam) == "1.50 null null"
  })
}

test "a group starts from the rulings that fit it" {
  with_server(() => {
    course = new_course("ann")
    exam = add_exam(course, ["Le café noirs.", "la café noirs", "La café noirs.", "la cafe noirs"])
    expect rule(course, exam, ["q1 endings 0.25"]).status() == 200
    expect earned(course, exam) == "0.25 0.00 0.00 0.00"
    expect rule(course, exam, ["q1 endings 2", "q1 articles 1.25"]).status() == 200
    expect earned(course, exam) == "2.00 0.25 0.25 0.00"
    expect rule(course, exam, ["q1 articles+endings 1.75"]).status() == 200
    expect earned(course, exam) == "2.00 1.75 1.75 1.25"
  })
}

test "a tested accent has to cost points, even in a group that's still empty" {
  with_server(() => {
    course = new_course("ann")
    exam = add_exam(course, [])
    free = ["q1 accents+articles 1.5"]
    var refusals: List<Reply> = [
      course.instructor.post("{exam}/rulings/preview", rulings(free)),
      rule(course, exam, free),
    ]
    expect listed_groups(course, exam).is_empty()

    expect rule(course, exam, ["q1 accents+articles 1.25"]).status() == 200
    expect listed_groups(course, exam) == ["1.25 ruling"]
    refusals.push(refusal_of(course, exam, usual_scheme.replace(`"articles":25`, `"articles":50`)))

    expect rule(course, exam, ["q1 articles 2", "q1 accents+articles 1.75"]).status() == 200
    refusals.push(rule(course, exam, ["q1 articles null"]))
    expect rule(course, exam, ["q1 articles null", "q1 accents+articles null"]).status() == 200

    for refusal in refusals {
      expect refusal.text_at("error") == "accent_ignored" and refusal.text_at("field") == "q1"
    }
  })
}

test "a ruling is refused, with the rest, if the scheme takes it to where an accent would be free" {
  with_server(() => {
    course = new_course("ann")
    exam = add_exam(course, [], two_questions())
    expect rule(course, exam, ["q1 accents+capitals+word_order 1"]).status() == 200

    refusal = rule(course, exam, ["q2 word_order 1", "q1 word_order 1"])
    expect refusal.text_at("error") == "accent_ignored" and refusal.text_at("field") == "q1"
    expect listed_groups(course, exam, question: 1).is_empty()
  })
}

test "each cost is rounded up, and follows the question's points" {
  with_server(() => {
    course = new_course("ann")
    written = ["le cafe noir", "la café noir", "la cafe noir"]
    (ta, exam) = (course.instructor, add_exam(course, written, one_question.replace(":2", ":0.4")))
    _ = ta.put("{exam}/scheme", `{"deductions":{"tested_accents":1,"articles":33.33}}`)
    expect earned(course, exam) == "0.39 0.26 0.25"

    // The new key drops this ruling, but keeps the scheme.
    expect rule(course, exam, ["q1 articles 0.1"]).status() == 200
    expect ta.put(exam, one_question.replace(":2", ":3")).status() == 200
    expect earned(course, exam) == "2.97 2.00 1.97"
  })
}

test "a new scheme is a regrade like any other" {
  with_server(() => {
    course = new_course("ann")
    (ta, exam) = (course.instructor, add_exam(course, ["la café noir", "le café noirs"]))
    expect earned(course, exam) == "1.50 1.00" and course.release(exam).status() == 201
    (released, earlier) = (ta.get("{exam}/grades").body, ta.get(exam).int_at("revision"))

    changed = usual_scheme.replace(`"articles":25,"endings":50`, `"articles":75,"endings":25`)
    shown = ta.post("{exam}/scheme/preview", changed)
    expect shown.json_at("changes.0.after") == `{"points":0.50,"out_of":2.00,"passed":false}`
    expect shown.json_at("changes.1.after") == `{"points":1.50,"out_of":2.00,"passed":true}`
    expect shown.json_at("needs_approval") == `["s1"]` and not shown.body.contains("revision")
    expect ta.get("{exam}/preview").int_at("changes.size") == 0

    expect ta.put("{exam}/scheme", changed).int_at("revision") == earlier + 1
    expect ta.get("{exam}/grades").body == released
    stale = course.head.post("{exam}/releases", release_body(earlier, ["s1"]))
    expect stale.text_at("error") == "stale_preview"
    expect course.release(exam).text_at("error") == "approval_needed"
    expect course.release(exam, ["s1"]).status() == 201
  })
}
