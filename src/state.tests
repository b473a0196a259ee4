// These tests break each rule in `State.rules` on purpose. The routes never do, so nothing else
// would notice if a rule were weakened or removed.

// Ann is the head of the course "c", and Bo is its instructor. It has the exam "e".
fn with_course() -> State {
  var state = State {}
  state.courses.put("c", Course { name: "French", head: "ann", instructors: ["bo"] })
  state.exams.put(("c", "e"), Exam {
    title: "Quiz",
    language: :french,
    pass_percent: 50,
    questions: Map(),
  })

  state
}

fn is_allowed(before: State, member: Str, make_edit: fn(edit State)) -> Bool {
  role = if member == "office" { administrator_role } else { 0 }
  var after = copy before, tx = saved_state.fake_tx(member, Moment.epoch(), role)
  make_edit(edit after)
  saved_state.run_rules(before, after, edit tx)
  tx.broken_rule is none
}

test "only an administrator appoints a head" {
  member = each("office", "ann", "bo")
  allowed = is_allowed(with_course(), member, state => {
    _ = state.courses.update("c", course => { course.head = "bo" })
  })

  expect allowed == (member == "office")
}

test "only the head chooses the instructors" {
  member = each("office", "ann", "bo")
  allowed = is_allowed(with_course(), member, state => {
    _ = state.courses.update("c", course => course.instructors.push("cy"))
  })

  expect allowed == (member == "ann")
}

fn revise(edit state: State) {
  _ = state.exams.update(("c", "e"), exam => { exam.revision += 1 })
}

test "each change to an exam is a new revision, by one of its teachers" {
  expect is_allowed(with_course(), each("ann", "bo"), state => revise(edit state))
  expect not is_allowed(with_course(), each("office", "cy"), state => revise(edit state))
  expect not is_allowed(with_course(), "ann", state => state.exams.remove(("c", "e")))
  expect not is_allowed(with_course(), "ann", state => {
    _ = state.exams.update(("c", "e"), exam => { exam.pass_percent = 90 })
  })
}

test "a course has at most 1,000 exams" {
  var state = with_course()
  teacher = access.editor(state, saved_state.fake_tx("bo", Moment.epoch()), "c")
  exam = state.exam(teacher, "e")
  for id in 1..1_000 { state.add_exam(teacher, "{id}", exam) }
  expect state.add_exam(teacher, "more", exam) fails error.Error { status: 409, .. }
}

test "answers can't change without a new revision" {
  expect not is_allowed(with_course(), "bo", state => state.papers.put(("c", "e", "s1"), Paper {}))
  expect is_allowed(with_course(), "bo", state => {
    state.papers.put(("c", "e", "s1"), Paper {})
    revise(edit state)
  })
}
