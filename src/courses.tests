import server/scenarios
import ./scenes { instructors, log_in, new_course, sign_up, with_server }

with scenarios

test "only an administrator creates a course, for a head who has joined" {
  with_server(() => {
    (office, ann) = (log_in("office"), sign_up("ann"))
    expect ann.post("/courses", `{"name":"French 1","head":"ann"}`).status() == 403
    expect office.post("/courses", `{"name":"French 1","head":"bo"}`).status() == 400

    created = office.post("/courses", `{"name":"French 1","head":"ann"}`)
    expect created.status() == 201 and created.text_at("head") == "ann"
  })
}

test "people see the courses that they teach, and an administrator sees them all" {
  with_server(() => {
    (french, _) = (new_course("ann"), new_course("bo"))
    expect french.head.get("/courses").int_at("courses.size") == 1
    expect french.instructor.get("/courses").text_at("courses.0.instructors.0") == "ann-ta"
    expect sign_up("cy").get("/courses").int_at("courses.size") == 0
    expect log_in("office").get("/courses").int_at("courses.size") == 2
  })
}

test "only the head chooses the instructors" {
  with_server(() => {
    course = new_course("ann")
    path = "{course.path}/instructors"
    expect course.instructor.put(path, instructors([])).status() == 403
    expect new_course("bo").head.put(path, instructors([])).status() == 404
    expect log_in("office").put(path, instructors([])).status() == 404
    expect course.head.put(path, instructors(["nobody"])).status() == 400

    // The head may be an instructor too, and a name may be repeated.
    expect course.head.put(path, instructors(["ann", "ann"])).json_at("instructors") == `["ann"]`
    expect course.head.get("/courses").int_at("courses.size") == 1
    expect course.instructor.get("/courses").int_at("courses.size") == 0
  })
}

test "only an administrator replaces the head, who then loses the course" {
  with_server(() => {
    course = new_course("ann")
    expect course.head.put("{course.path}/head", `{"head":"ann-ta"}`).status() == 403
    expect log_in("office").put("{course.path}/head", `{"head":"ann-ta"}`).status() == 200
    expect course.head.put("{course.path}/instructors", instructors([])).status() == 404
    expect course.instructor.put("{course.path}/instructors", instructors([])).status() == 200
  })
}
