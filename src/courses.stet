// The routes for courses and the people who teach them.
import error
import json { Json }
import server/http { Created, Reply, Request, Response, Staff }
import server/members { Members }
import server/verbs { Verbs }
import ./state { database, Course, Title }

pub fn add_routes(edit router: http.Router<Text>) { router.write("POST /courses", create) }

// People are given and shown by their account names.
data NewCourse is Json { name: Title, head: Text }
data CourseView is Json { id: Text, name: Text, head: Text }

fn create(caller: Staff<Text>, request: Request, new: NewCourse) -> Response {
  database.write(request, caller, (state, tx) => {
    course = Course { name: new.name, head: member_id(tx.members, new.head) }
    id = tx.new_id()
    state.courses.insert(id, course)
    Created(view(tx.members, id, course)).respond()
  })
}

fn view(people: Members, id: Str, course: Course) -> CourseView {
  CourseView { id, name: course.name, head: member_name(people, course.head) }
}

fn member_id(people: Members, name: Str) -> Text {
  member = people.by_name(name)
    else fail error.bad_request("nobody has joined with that name", code: "unknown_member")
  member.id
}

pub fn member_name(people: Members, id: Str) -> Text {
  member = people.get(id) else panic("accounts are never removed")
  member.name
}
