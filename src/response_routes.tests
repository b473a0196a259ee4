import server/scenarios
import ./scenes { new_course, responses, with_server }

with scenarios

test "an upload replaces the answers that it gives, and keeps the rest" {
  with_server(() => {
    course = new_course("ann")
    (ta, path) = (course.instructor, "{course.add_quiz()}/responses")
    expect ta.post(path, responses(["s1/eleve/ le café", "s2"])).int_at("revision") == 2
    expect ta.post(path, responses(["s1/élève"])).int_at("revision") == 3
    expect ta.get("{path}/s1").json_at("answers") == `{"q1":"élève","q2":" le café"}`

    expect ta.delete("{path}/s2").int_at("revision") == 4
    expect ta.get("{path}/s2").status() == 404 and ta.delete("{path}/s2").status() == 404
  })
}

test "an upload with any fault saves nothing" {
  with_server(() => {
    course = new_course("ann")
    (ta, path) = (course.instructor, "{course.add_quiz()}/responses")
    for bad in ["s1/b", "s2/a/b/c/d", "s 2/a", "/a", "s2/{"a".repeat(501)}"] {
      expect ta.post(path, responses(["s1/a", bad])).status() == 400
    }

    expect ta.post(path, responses([])).status() == 400
    expect ta.get("{path}/s1").status() == 404
  })
}

test "an exam has at most 1,000 students" {
  with_server(() => {
    course = new_course("ann")
    (ta, path) = (course.instructor, "{course.add_quiz()}/responses")
    students = List.filled_by(1_000, i => "s{i}")
    expect ta.post(path, responses(students.map(id => id[..]))).status() == 200
    expect ta.post(path, responses(["late"])).text_at("error") == "too_many_students"
    expect ta.post(path, responses(["s1/élève"])).status() == 200
  })
}

test "answers are uploaded from a spreadsheet" {
  with_server(() => {
    course = new_course("ann")
    (ta, path) = (course.instructor, "{course.add_quiz()}/responses")
    expect ta.post("{path}.csv", "student,q3,q1\ns1,nous parlez,élève\n", :text).status() == 200
    expect ta.get("{path}/s1").json_at("answers") == `{"q3":"nous parlez","q1":"élève"}`
    expect ta.post("{path}.csv", "student,q9\ns1,a\n", :text).text_at("error") == "unknown_question"
  })
}

test "a file with far too many students is refused like one with a few too many" {
  with_server(() => {
    course = new_course("ann")
    header = "student,{List.filled_by(50, i => "q{i + 1}").join(",")}\n"
    rows = List.filled_by(140_000, i => "{i}{",".repeat(50)}\n")
    reply =
      course.instructor.post("{course.add_quiz()}/responses.csv", header + rows.join(""), :text)
    expect reply.status() == 409 and reply.text_at("error") == "too_many_students"
  })
}
