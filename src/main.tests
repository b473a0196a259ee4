// Tests of the whole server: who may reach what, requests at the same time, and failures.
import tasks
import server/access_test { Customer }
import server/request_search
import server/scenarios { kill, start }
import ./differences { Kind }
import ./scenes {
  appeal, instructors, log_in, new_course, quiz, release_body, responses, rulings, sign_up,
  usual_scheme, with_server,
}

with scenarios

// Sends each route a request that works, for the next two tests to copy and vary.
fn set_up_course(name: Str) -> Customer {
  course = new_course(name)
  (head, ta, spare) = (course.head, course.instructor, sign_up("{name}-spare"))
  _ = head.put("{course.path}/instructors", instructors(["{name}-ta", "{name}-spare"]))

  exam = course.add_marked_quiz()
  _ = ta.put(exam, quiz.replace("Quiz", "Quiz by {name}"))
  _ = ta.post("{exam}/responses.csv", "student,q3\n{name}-student,nous parlons\n", :text)
  _ = course.release(exam)
  rows: List<Text> =
    ["q2 accents 1", "q2 accents+endings 0"] + Kind.all.map(kind => "q3 {kind.name} 0")
  stricter = rulings(rows.map(row => row[..]))
  _ = ta.post("{exam}/rulings/preview", stricter)
  _ = ta.post("{exam}/rulings", stricter)
  expect course.release(exam, ["a", "b"]).status() == 201
  _ = ta.post("{exam}/responses", responses(["{name}-late/élève/le cafe", "{name}-absent"]))
  _ = ta.post("{exam}/rulings/preview", rulings(["q2 accents 0"]))
  _ = ta.post("{exam}/scheme/preview", usual_scheme)
  expect ta.put("{exam}/scheme", usual_scheme).status() == 200
  expect ta.post("{exam}/appeals", appeal("{name}-late q2 1.5")).status() == 200
  _ = ta.get("{exam}/responses/{name}-late")
  _ = ta.delete("{exam}/responses/{name}-absent")

  dismissal = head.new_request("PUT", "{course.path}/instructors", instructors(["{name}-ta"]))
  Customer {
    people: [head, ta],
    staff: [log_in("office")],
    staff_only: ["POST /courses", "PUT /courses/:course/head"],
    refused: [
      (ta, "PUT /courses/:course/instructors"),
      (ta, "POST /courses/:course/exams/:exam/releases"),
    ],
    leavers: [(spare, dismissal)],
  }
}

test "each route keeps courses apart" {
  set_time_limit(10m)

  // Accounts belong to the whole department, so a head may name anyone as an instructor.
  // courses.tests checks who may call that route.
  access_test.run(with_server, set_up_course, [:shared("PUT /courses/:course/instructors")])
}

test "no sequence of requests breaks a rule" (seed: request_search.Seed) {
  set_time_limit(10m)
  request_search.run(with_server, seed, set_up_course)
}

test "a release that races with a ruling has the previewed grades, or is refused" {
  with_server(() => {
    course = new_course("ann")
    exam = course.add_marked_quiz()
    body = release_body(course.head.get("{exam}/preview").int_at("revision"))
    statuses = simulate(only: [], () => tasks.map_index(3, i => {
      if i == 0 {
        return course.instructor.post("{exam}/rulings", rulings(["q2 accents 0"])).status()
      }

      course.head.post("{exam}/releases", body).status()
    }))

    shown = course.head.get("{exam}/grades")
    if statuses.has(201) {
      expect statuses.sorted() == [200, 201, 409]
      expect shown.json_at("grades.0.score.points") == "4.00"
    } else {
      expect statuses == [200, 409, 409] and shown.int_at("grades.size") == 0
    }
  })
}

test "of a scheme and a ruling that race, and would make an accent free, just one is saved" {
  with_server(() => {
    course = new_course("ann")
    exam = course.add_quiz()
    statuses = simulate(only: [], () => tasks.map_index(2, i => {
      if i == 0 {
        return course.head.put("{exam}/scheme", usual_scheme).status()
      }

      course.instructor.post("{exam}/rulings", rulings(["q1 accents+articles 1.5"])).status()
    }))

    expect statuses.sorted() == [200, 409]
    expect course.head.get("{exam}/scheme").contains("articles") == (statuses[0] == 200)
    expect course.head.get("{exam}/groups").contains("articles") == (statuses[1] == 200)
  })
}

test "of appeals that race with an upload, none is left for an answer that's gone" {
  with_server(() => {
    course = new_course("ann")
    (ta, exam) = (course.instructor, course.add_marked_quiz())

    // a and b wrote the same for q2, until the upload gives a the key's own answer.
    statuses = simulate(only: [], () => tasks.map_index(3, i => match i {
      0 => ta.post("{exam}/appeals", appeal("a q2 0.5")).status()
      1 => course.head.post("{exam}/appeals", appeal("d q1 1.5")).status()
      else => ta.post("{exam}/responses", responses(["a/élève/le café"])).status()
    }))

    expect statuses == [200, 200, 200] or statuses == [409, 200, 200]
    (listed, shown) = (ta.get("{exam}/appeals"), ta.get("{exam}/preview"))
    expect listed.int_at("appeals.size") == 1 and listed.text_at("appeals.0.student") == "d"
    expect List.filled_by(4, i => shown.json_at("changes.{i}.after.points"))
      == ["4.00", "4.00", "5.00", "2.50"]
  })
}

test "whatever fails, a regrade is saved whole or not at all, and a retry saves it once" {
  with_server(() => {
    course = new_course("ann")
    exam = course.add_marked_quiz()
    _ = course.release(exam)
    _ = course.instructor.post("{exam}/rulings", rulings(["q2 accents 1"]))
    body = release_body(course.head.get("{exam}/preview").int_at("revision"), ["a", "b"])
    head = course.head.with_header("idempotency-key", "regrade")
    reply = simulate(() => head.post("{exam}/releases", body))

    shown = course.head.get("{exam}/grades")
    points = shown.json_at("grades.0.score.points")
    expect points == shown.json_at("grades.1.score.points")
    if reply.end is :status(201) { expect points == "3.00" }

    expect head.post("{exam}/releases", body).status() == 201
    kill()
    start([])
    expect course.head.get("{exam}/releases").int_at("releases.size") == 2
    expect course.head.get("{exam}/grades").json_at("grades.1.score.points") == "3.00"
    expect course.head.get("{exam}/preview").int_at("changes.size") == 0
  })
}
