// Who may do what. A course's exams, answers and grades can only be reached with one of the checks
// below, and only this module can make one.
import error
import server/http { Request, Response, SignedIn }
import server/saved_state { Tx }
import server/verbs
import ./state { administrator_role, Course, database, State }

// The head or an instructor of `course`.
pub check Teacher { pub course: Text }

pub check Head { pub teacher: Teacher, pub id: Text }

// Who may call a course's routes. Anyone can make an account, so the rest are turned away before
// their request is parsed. The course may change after that, so `read` and `write` look again.
pub check Insider { by: SignedIn<Text>, course: Text }

pub data InCourse { course: Text }

pub Insider is verbs.Caller<Text> {
  checks = ["teacher"]

  fn admit(take by: SignedIn<Text>, given: InCourse, edit _tx: verbs.NoDatabase) -> Insider {
    claim if fails refusal { identical(refusal, error.not_found()) }

    teacher = admit_teacher(database.state().value, by.id, given.course)
    Insider { by, course: teacher.course }
  }
}

// Every route of a course reads through here, so it looks at nothing until its caller is admitted.
pub fn read<T: Copy + Owned>(
  request: Request,
  caller: Insider,
  look: fn(State, Teacher) -> T fails error.Error,
) -> T {
  database.read(request, state => read_as(state, caller.by.id, caller.course, look))
}

// The same for a change.
pub inline fn write(
  request: Request,
  caller: Insider,
  change: fn(edit State, edit Tx, Teacher) -> Response fails error.Error,
) -> Response {
  database.write(
    request,
    caller.by,
    (state, tx) => write_as(edit state, edit tx, caller.course, change),
  )
}

// An outsider's refusal is the same whatever is stored, and whatever they asked for.
fn read_as<T: Owned>(
  state: State,
  member: Str,
  course: Str,
  look: fn(State, Teacher) -> T fails error.Error,
) -> T {
  claim if is_outsider(state, member, course) {
    fails refusal and identical(refusal, error.not_found())
  }

  look(state, admit_teacher(state, member, course))
}

fn write_as(
  edit state: State,
  edit tx: Tx,
  course: Str,
  change: fn(edit State, edit Tx, Teacher) -> Response fails error.Error,
) -> Response {
  claim if is_outsider(old state, old tx.user_id, course) {
    fails refusal and identical(refusal, error.not_found()) and identical(state, old state)
  }

  teacher = admit_teacher(state, tx.user_id, course)
  change(edit state, edit tx, teacher)
}

spec fn is_outsider(state: State, member: Str, course: Str) -> Bool {
  not (state.courses.row(course) is some(row)
    and (row.head == member or row.instructors.has(member)))
}

pub fn head(state: State, tx: Tx, course: Str) -> Head {
  claim succeeds == (state.courses.row(course)?.head == some(tx.user_id))
  claim if succeeds { result.teacher.course == course and result.id == tx.user_id }

  admitted = admit_teacher(state, tx.user_id, course)
  if not state.is_head(tx.user_id, course) {
    fail error.forbidden("only the course head may do that", code: "head_only")
  }

  Head { teacher: admitted, id: tx.user_id }
}

// An administrator sees who teaches each course, but none of its exams.
pub fn visible_courses(state: State, caller: SignedIn<Text>) -> List<(Text, Course)> {
  if caller.role >= administrator_role { return state.courses.all().to_list() }
  state.courses.all_with_key(it => it.teacher, caller.id).to_list()
}

// Someone else's course gets 404, as if it didn't exist.
fn admit_teacher(state: State, member: Str, course: Str) -> Teacher {
  claim succeeds
    == (state.courses.row(course) is some(row)
      and (row.head == member or row.instructors.has(member)))
  claim if succeeds { result.course == course }

  if not state.teaches(member, course) { fail error.not_found() }
  Teacher { course }
}
