// The routes for courses and the people who teach them.
import error
import json { Json }
import server/http { Created, Reply, Request, Response, SignedIn, Staff }
import server/members { Members }
import server/verbs { Verbs }
import ./access { Insider }
import ./exams { Title }
import ./state { database, Course }

pub fn add_routes(edit router: http.Router<Text>) {
  router.write("POST /courses", create)
  router.read("GET /courses", list)
  router.write("PUT /courses/:course/head", appoint_head)
  router.write("PUT /courses/:course/instructors", choose_instructors)
}

// People are given and shown by their account names.
data NewCourse is Json { name: Title, head: Text }
data NewHead is Json { head: Text }
data NewInstructors is Json { instructors: List<Text> }
data CourseView is Json { id: Text, name: Text, head: Text, instructors: List<Text> }
data CourseList is Json { courses: List<CourseView> }

fn create(caller: Staff<Text>, request: Request, new: NewCourse) -> Response {
  database.write(request, caller, (state, tx) => {
    course = Course { name: new.name, head: member_id(tx.members, new.head) }
    id = tx.new_id()
    state.courses.insert(id, course)
    Created(view(tx.members, id, course)).respond()
  })
}

fn list(caller: SignedIn<Text>, request: Request) -> CourseList {
  rows = database.read(request, state => access.visible_courses(state, caller))
  people = database.members()
  CourseList { courses: rows.map(((id, course)) => view(people, id, course)) }
}

fn appoint_head(caller: Staff<Text>, request: Request, course: Str, new: NewHead) -> Response {
  database.write(request, caller, (state, tx) => {
    var row = error.found(state.courses.get(course))
    tx.withhold_stored_responses(row.head)
    row.head = member_id(tx.members, new.head)
    state.courses.put(course, row)
    http.json_of(200, view(tx.members, course, row))
  })
}

fn choose_instructors(caller: Insider, request: Request, new: NewInstructors) -> Response {
  access.write(request, caller, (state, tx, teacher) => {
    course = teacher.course
    _ = access.head(state, tx, course)
    var row = error.found(state.courses.get(course))
    chosen = Set.of(new.instructors.map(name => member_id(tx.members, name)))
    for former in row.instructors {
      if not chosen.has(former) { tx.withhold_stored_responses(former) }
    }

    row.instructors = chosen.keys()
    state.courses.put(course, row)
    http.json_of(200, view(tx.members, course, row))
  })
}

fn view(people: Members, id: Str, course: Course) -> CourseView {
  instructors = course.instructors.map(member => member_name(people, member))
  CourseView { id, name: course.name, head: member_name(people, course.head), instructors }
}

fn member_id(people: Members, name: Str) -> Text {
  member = people.by_name(name)
    else fail error.bad_request("nobody has joined with that name", code: "unknown_member")
  member.id
}

pub fn member_name(people: Members, id: Str) -> Text {
  member = people.get(id) else panic("accounts are never removed")
  member.name
}
