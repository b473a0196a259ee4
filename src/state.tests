// These tests break each rule in `State.rules` on purpose. The routes never do, so nothing else
// would notice if a rule were weakened or removed.

// Ann is the head of the course "c", and Bo is its instructor.
fn with_course() -> State {
  var state = State {}
  state.courses.put("c", Course { name: "French", head: "ann", instructors: ["bo"] })
  state
}

fn is_allowed(before: State, member: Str, make_edit: fn(edit State)) -> Bool {
  role = if member == "office" { administrator_role } else { 0 }
  var after = copy before, tx = saved_state.fake_tx(member, Moment.epoch(), role)
  make_edit(edit after)
  saved_state.run_rules(before, after, edit tx)
  tx.broken_rule is none
}

test "only an administrator appoints a head" {
  member = each("office", "ann", "bo")
  allowed = is_allowed(with_course(), member, state => {
    _ = state.courses.update("c", course => { course.head = "bo" })
  })

  expect allowed == (member == "office")
}

test "only the head chooses the instructors" {
  member = each("office", "ann", "bo")
  allowed = is_allowed(with_course(), member, state => {
    _ = state.courses.update("c", course => course.instructors.push("cy"))
  })

  expect allowed == (member == "ann")
}
