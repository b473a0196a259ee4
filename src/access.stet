// Who may do what. A course's exams, answers and grades can only be reached with one of the checks
// below, and only this module can make one.
import error
import server/http { SignedIn }
import server/saved_state { Tx }
import ./state { administrator_role, Course, State }

// The head or an instructor of `course`.
pub check Teacher { pub course: Text }

pub check Head { pub teacher: Teacher, pub id: Text }

pub fn teacher(state: State, caller: SignedIn<Text>, course: Str) -> Teacher {
  admit_teacher(state, caller.id, course)
}

// Inside a change, use this or `head`, so that a proof of the rules knows who the change is for.
pub fn editor(state: State, tx: Tx, course: Str) -> Teacher {
  admit_teacher(state, tx.user_id, course)
}

pub fn head(state: State, tx: Tx, course: Str) -> Head {
  claim succeeds == (state.courses.row(course)?.head == some(tx.user_id))
  claim if succeeds { result.teacher.course == course and result.id == tx.user_id }

  admitted = editor(state, tx, course)
  if not state.is_head(tx.user_id, course) {
    fail error.forbidden("only the course head may do that", code: "head_only")
  }

  Head { teacher: admitted, id: tx.user_id }
}

// An administrator sees who teaches each course, but none of its exams.
pub fn visible_courses(state: State, caller: SignedIn<Text>) -> List<(Text, Course)> {
  if caller.role >= administrator_role { return state.courses.all().to_list() }
  state.courses.all_with_key(it => it.teacher, caller.id).to_list()
}

// Someone else's course gets 404, as if it didn't exist.
fn admit_teacher(state: State, member: Str, course: Str) -> Teacher {
  claim succeeds
    == (state.courses.row(course) is some(row)
      and (row.head == member or row.instructors.has(member)))
  claim if succeeds { result.course == course }

  if not state.teaches(member, course) { fail error.not_found() }
  Teacher { course }
}
