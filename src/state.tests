// These tests break each rule in `State.rules` on purpose. The routes never do, so nothing else
// would notice if a rule were weakened or removed.
import sim
import tasks
import ./exams { exam_of }
import ./questions

// Ann is the head of the course "c", and Bo is its instructor. It has the exam "e".
pub fn with_course() -> State {
  var state = State {}
  state.courses.put("c", Course { name: "French", head: "ann", instructors: ["bo"] })
  state.exams.put(("c", "e"), exam_of([]))
  state
}

fn is_allowed(before: State, member: Str, make_edit: fn(edit State)) -> Bool {
  broken_rule(before, member, make_edit) == ""
}

// Returns the name of the first rule that the edit breaks, or "" if there's none.
fn broken_rule(before: State, member: Str, make_edit: fn(edit State)) -> Text {
  role = if member == "office" { administrator_role } else { 0 }
  var after = copy before, tx = saved_state.fake_tx(member, Moment.epoch(), role)
  make_edit(edit after)
  saved_state.run_rules(before, after, edit tx)
  broken = tx.broken_rule else return ""
  "{broken.text()}"
}

test "only an administrator appoints a head" {
  member = each("office", "ann", "bo")
  allowed = is_allowed(with_course(), member, state => {
    _ = state.courses.update("c", course => { course.head = "bo" })
  })

  expect allowed == (member == "office")
}

test "only the head chooses the instructors" {
  member = each("office", "ann", "bo")
  allowed = is_allowed(with_course(), member, state => {
    _ = state.courses.update("c", course => course.instructors.push("cy"))
  })

  expect allowed == (member == "ann")
}

fn revise(edit state: State) {
  _ = state.exams.update(("c", "e"), exam => { exam.revision += 1 })
}

test "each change to an exam is a new revision, by one of its teachers" {
  expect is_allowed(with_course(), each("ann", "bo"), state => revise(edit state))
  expect not is_allowed(with_course(), each("office", "cy"), state => revise(edit state))
  expect not is_allowed(with_course(), "ann", state => state.exams.remove(("c", "e")))
  expect not is_allowed(with_course(), "ann", state => {
    _ = state.exams.update(("c", "e"), exam => { exam.pass_percent = 90 })
  })
}

test "a course has at most 1,000 exams" {
  var state = with_course()
  teacher = access.head(state, saved_state.fake_tx("ann", Moment.epoch()), "c").teacher
  exam = state.exam(teacher, "e")
  for id in 1..1_000 { state.add_exam(teacher, "{id}", exam) }
  expect state.add_exam(teacher, "more", exam) fails error.Error { status: 409, .. }
}

test "answers can't change without a new revision" {
  expect not is_allowed(with_course(), "bo", state => state.papers.put(("c", "e", "s1"), Paper {}))
  expect is_allowed(with_course(), "bo", state => {
    state.papers.put(("c", "e", "s1"), Paper {})
    revise(edit state)
  })
}

const student_key: (Text, Text, Text) = ("c", "e", "s1")

fn put_grade(edit state: State, revision: Int, points: grades.Total) {
  grade = Grade { marks: Map(), score: Score { points, out_of: 10, passed: true } }
  state.released.put(student_key, ReleasedGrade { grade, revision })
}

fn put_release(edit state: State, revision: Int, by: Str, approved: List<Text> = []) {
  release = Release { by, at: Moment.epoch(), approved: Set.of(approved), changes: [] }
  state.releases.put(("c", "e", revision), release)
  revise(edit state)
}

// The student s1 got 8 points in release 1, which approved a lower grade for them. The exam is at
// revision 2.
fn with_grade() -> State {
  var state = with_course()
  state.papers.put(student_key, Paper {})
  put_grade(edit state, 1, 8)
  put_release(edit state, 1, "ann", ["s1"])
  state
}

test "only the head makes a release, and it's never changed" {
  expect is_allowed(with_grade(), "ann", state => put_release(edit state, 2, "ann"))
  expect not is_allowed(with_grade(), "bo", state => put_release(edit state, 2, each("ann", "bo")))
  expect not is_allowed(with_grade(), "ann", state => put_release(edit state, 2, "bo"))

  // These two break the next rule as well.
  rule = "only a head makes a release, and it's never changed"
  expect broken_rule(with_grade(), "ann", state => put_release(edit state, 1, "ann")).contains(rule)
  expect broken_rule(with_grade(), "ann", state => state.releases.remove(("c", "e", 1)))
    .contains(rule)
}

test "a release is of the latest revision, and begins a new one" {
  expect not is_allowed(with_grade(), "ann", state => put_release(edit state, each(0, 3), "ann"))
  expect not is_allowed(with_grade(), "ann", state => {
    put_release(edit state, 2, "ann")
    _ = state.exams.update(("c", "e"), exam => { exam.revision = 2 })
  })
}

test "a grade isn't released while one of its answers waits for a ruling" {
  points: questions.Points? = each(none, some(0))
  allowed = is_allowed(with_grade(), "ann", state => {
    put_grade(edit state, 2, 8)
    put_release(edit state, 2, "ann")
    _ = state.released.update(student_key, row => {
      row.grade.marks["q1"] = grades.Mark { answer: "eleve", points }
    })
  })

  expect allowed == (points is not none)
}

test "a grade is only lowered by a release that approves that student" {
  (points, approved): (grades.Total, Text) = (each(7, 9), each("s1", "s2"))
  allowed = is_allowed(with_grade(), "ann", state => {
    put_grade(edit state, 2, points)
    put_release(edit state, 2, "ann", [approved])
  })

  expect allowed == (points == 9 or approved == "s1")
}

test "a grade can't change without a new release, or be taken away" {
  expect not is_allowed(with_grade(), "ann", state => put_grade(edit state, each(1, 2), each(7, 9)))
  expect not is_allowed(with_grade(), "ann", state => state.released.remove(student_key))
  expect not is_allowed(with_grade(), "ann", state => {
    state.papers.remove(student_key)
    revise(edit state)
  })
}

test "a regrade that would leave a released grade behind is stopped" {
  sim.allow_panics(1)
  expect tasks.isolated(() => {
    var state = with_grade()
    state.papers.remove(student_key)
    head = access.head(state, saved_state.fake_tx("ann", Moment.epoch()), "c")
    draft = state.draft(head.teacher, "e")
    state.release(head, draft, draft.revision, Set(), Moment.epoch())
  }) fails tasks.StopReport { .. }
}
