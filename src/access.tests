// Nobody outside a course learns anything of its exams, even from a refusal.
import server/scenarios { anonymous, TestClient }
import server/two_worlds
import ./scenes {
  appeal, instructors, log_in, new_course, quiz, release_body, responses, rulings, sign_up,
  usual_scheme, with_server,
}

with scenarios

// Sends each of a course's routes a request that a teacher could make about the marked quiz.
fn try_every_route(client: TestClient, course: Str, exam: Str) -> List<Text> {
  replies = [
    client.get("{course}/exams"),
    client.get(exam),
    client.get("{exam}/responses/a"),
    client.get("{exam}/responses/nobody"),
    client.get("{exam}/groups"),
    client.get("{exam}/preview"),
    client.get("{exam}/grades"),
    client.get("{exam}/releases"),
    client.post("{exam}/rulings/preview", rulings(["q1 accents 2"])),
    client.post("{exam}/rulings", rulings(["q9 accents 0"])),
    client.get("{exam}/scheme"),
    client.post("{exam}/scheme/preview", usual_scheme),
    client.put("{exam}/scheme", usual_scheme),
    client.get("{exam}/appeals"),
    client.post("{exam}/appeals", appeal("d q1 1.5")),
    client.post("{exam}/appeals", appeal("nobody q9 1")),
    client.post("{exam}/releases", release_body(1)),
    client.post("{exam}/releases", release_body(4)),
    client.post("{exam}/responses", responses(["a/élève"])),
    client.post("{exam}/responses.csv", "student,q9\na,élève\n", :text),
    client.delete("{exam}/responses/a"),
    client.put(exam, quiz),
    client.put("{course}/instructors", instructors(["nobody"])),
  ]

  replies.map(reply => "{reply.status()} {reply.body}")
}

test "an outsider is told the same as if there were no such course" {
  with_server(() => {
    (course, other) = (new_course("ann"), new_course("bo"))
    exam = course.add_marked_quiz()
    expect course.release(exam).status() == 201
    expect course.head.put("{course.path}/instructors", instructors([])).status() == 200

    for outsider in [
      other.head,
      other.instructor,
      course.instructor,
      log_in("office"),
      sign_up("cy"),
      anonymous(),
    ] {
      expect try_every_route(outsider, course.path, exam)
        == try_every_route(outsider, "/courses/x", "/courses/x/exams/y")
    }

    // Nor does it help to ask for the exam by way of one's own course.
    expect try_every_route(other.head, other.path, exam.replace(course.path, other.path))
      == try_every_route(other.head, other.path, "{other.path}/exams/y")
  })
}

test "an outsider is turned away before any work is done on what they sent" {
  with_server(() => {
    (course, outsider) = (new_course("ann"), sign_up("cy"))
    (exam, bad_key) = (course.add_quiz(), quiz.replace("[un]", "[un"))

    // Each of these would be a 400 if it were read.
    replies = [
      outsider.post("{course.path}/exams", bad_key),
      outsider.put(exam, bad_key),
      outsider.post("{exam}/responses", responses(["a", "a"])),
      outsider.post("{exam}/responses.csv", "student\na\na\n", :text),
      outsider.post("{exam}/rulings", "[]"),
      outsider.post("{exam}/rulings/preview", "[]"),
      outsider.put("{exam}/scheme", "[]"),
      outsider.post("{exam}/scheme/preview", "[]"),
      outsider.post("{exam}/appeals", "[]"),
      outsider.post("{exam}/releases", "[]"),
    ]
    expect replies.map(reply => reply.status()) == List.filled(replies.size, 404)
  })
}

test "a former instructor can't get an earlier reply by repeating its request" {
  with_server(() => {
    course = new_course("ann")
    ta = course.instructor.with_header("idempotency-key", "once")
    id = ta.post("{course.path}/exams", quiz).text_at("id")
    expect ta.post("{course.path}/exams", quiz).contains(id)

    expect course.head.put("{course.path}/instructors", instructors([])).status() == 200
    expect not ta.post("{course.path}/exams", quiz).contains(id)
  })
}

test "a former head can't get a release's grades by repeating its request" {
  with_server(() => {
    course = new_course("ann")
    exam = course.add_marked_quiz()
    head = course.head.with_header("idempotency-key", "once")
    expect head.post("{exam}/releases", release_body(3)).status() == 201
    expect head.post("{exam}/releases", release_body(3)).contains("4.00")

    expect log_in("office").put("{course.path}/head", `{"head":"ann-ta"}`).status() == 200
    expect not head.post("{exam}/releases", release_body(3)).contains("4.00")
  })
}

test "one course's exams make no difference to what another's teachers are told" {
  // The two are created in either order, since that's the order of their rows.
  is_first = each(false, true)
  with_server(() => {
    (first, second) = (new_course("ann"), new_course("bo"))
    (own, other) = if is_first { (first, second) } else { (second, first) }
    exam = own.add_marked_quiz()
    expect own.release(exam).status() == 201

    paths = ["/courses", "{own.path}/exams", exam]
      + ["groups", "scheme", "appeals", "preview", "grades", "releases", "responses/a"].map(
        name => "{exam}/{name}"
      )
    before = paths.map(path => own.head.get(path).body)
    hidden = other.add_marked_quiz()
    _ = other.head.post("{hidden}/responses", responses(["a/eleve", "z/élève"]))
    expect other.head.put("{hidden}/scheme", usual_scheme).status() == 200
    expect other.head.post("{hidden}/appeals", appeal("a q1 0.5")).status() == 200
    expect other.release(hidden).status() == 201
    expect paths.map(path => own.head.get(path).body) == before
  })
}

// This covers routes that are added later. It tries every word of the scene in every input, so it
// takes minutes unless the scene has very few.
test "no route tells an administrator that a course has an exam" {
  set_time_limit(10m)
  tiny = `{"title":"a","language":"french","pass_percent":1,`
    + `"questions":[{"id":"a","key":"a","points":1,"tests_accents":true}]}`
  two_worlds.run(
    with_server,
    worlds => {
      (ann, office) = (sign_up("ann"), log_in("office"))
      course = "/courses/{office.post("/courses", `{"name":"a","head":"ann"}`).text_at("id")}"
      created =
        worlds.secretly(owner: ann, outsiders: [office], () => ann.post("{course}/exams", tiny))
      exam = "{course}/exams/{created.text_at("id")}"
      _ = office.post("{exam}/responses", `{"responses":[{"student":"a","answers":{"a":"a"}}]}`)
      _ = office.post("{exam}/responses.csv", "student,a\na,a", :text)
      _ = office.put("{exam}/scheme", `{"deductions":{}}`)
      _ = office.post("{exam}/appeals", appeal("a a 1"))
      _ = office.post("{exam}/releases", `{"revision":1}`)
    },
    except: ["POST /join", "POST /login", "POST /logout"],
  )
}
