import server/scenarios
import ./scenes { Course, log_in, new_course, quiz, release_body, responses, rulings, with_server }

with scenarios

// Runs the scene once the marked quiz has been released.
fn with_released(scene: fn(Course, Str)) {
  with_server(() => {
    course = new_course("ann")
    exam = course.add_marked_quiz()
    expect course.release(exam).status() == 201
    scene(course, exam)
  })
}

fn released_points(course: Course, exam: Str) -> Text {
  shown = course.instructor.get("{exam}/grades")
  List
    .filled_by(shown.int_at("grades.size"), i => shown.json_at("grades.{i}.score.points"))
    .join(" ")
}

test "the head previews the marks and releases them" {
  with_server(() => {
    course = new_course("ann")
    exam = course.add_marked_quiz()
    shown = course.head.get("{exam}/preview")
    expect shown.int_at("changes.size") == 4 and shown.int_at("passes_after") == 3
    expect released_points(course, exam) == ""

    body = release_body(shown.int_at("revision"))
    expect course.instructor.post("{exam}/releases", body).status() == 403
    expect course.head.post("{exam}/releases", body).text_at("by") == "ann"
    expect released_points(course, exam) == "4.00 4.00 5.00 2.00"
    expect course.head.get("{exam}/preview").int_at("changes.size") == 0
    expect course.release(exam).text_at("error") == "nothing_to_release"
  })
}

test "nothing is released while an answer waits for a ruling" {
  with_released((course, exam) => {
    _ = course.instructor.post("{exam}/responses", responses(["e/élèves/le cafe"]))
    expect course.release(exam).text_at("error") == "rulings_needed"

    _ = course.instructor.post("{exam}/rulings", rulings(["q1 endings 0"]))
    expect course.release(exam).int_at("changes.size") == 1
    expect released_points(course, exam) == "4.00 4.00 5.00 2.00 2.00"
  })
}

test "any change after a preview stops its release" {
  with_released((course, exam) => {
    ta = course.instructor
    _ = ta.post("{exam}/responses", responses(["late"]))
    seen = course.head.get("{exam}/preview").int_at("revision")
    changed = match each(0..4) {
      0 => ta.post("{exam}/rulings", rulings(["q1 accents 1.5"]))
      1 => ta.post("{exam}/responses", responses(["d/élève"]))
      2 => ta.delete("{exam}/responses/late")
      else => ta.put(exam, quiz.replace(":60", ":10"))
    }

    expect changed.status() == 200
    expect course.head.post("{exam}/releases", release_body(seen)).text_at("error")
      == "stale_preview"
  })
}

test "a regrade that only raises grades needs no approval" {
  with_released((course, exam) => {
    _ = course.instructor.put(exam, quiz.replace("[un] élève", "[un] élève|eleve"))
    expect released_points(course, exam) == "4.00 4.00 5.00 2.00"
    expect course.release(exam).status() == 201
    expect released_points(course, exam) == "4.00 4.00 5.00 3.00"
  })
}

test "a regrade needs approval for each student whom it lowers, and for no other" {
  with_released((course, exam) => {
    stricter = rulings(["q2 accents 1.5", "q1 accents 1.5"])
    expect course.instructor.post("{exam}/rulings/preview", stricter).json_at("needs_approval")
      == `["a","b"]`
    _ = course.instructor.post("{exam}/rulings", stricter)
    expect course.head.get("{exam}/preview").json_at("needs_approval") == `["a","b"]`

    expect course.release(exam).text_at("error") == "approval_needed"
    expect course.release(exam, ["a"]).text_at("field") == "b"
    expect course.release(exam, ["a", "b", "c"]).text_at("error") == "approval_not_needed"
    expect released_points(course, exam) == "4.00 4.00 5.00 2.00"

    expect course.release(exam, ["b", "a"]).status() == 201
    expect released_points(course, exam) == "3.50 3.50 5.00 2.50"

    // An approval is for one regrade.
    _ = course.instructor.post("{exam}/rulings", rulings(["q2 accents 1"]))
    expect course.release(exam).text_at("error") == "approval_needed"
  })
}

test "a grade can't be lowered by way of the pass mark, the key or the answers" {
  with_released((course, exam) => {
    ta = course.instructor
    (changed, lowered) = match each(0..3) {
      0 => (ta.put(exam, quiz.replace(":60", ":90")), `["a","b"]`)
      1 => (ta.put(exam, quiz.replace(`"points":1`, `"points":2`)), `["a","b"]`)
      else => (ta.post("{exam}/responses", responses(["c/"])), `["c"]`)
    }

    expect changed.status() == 200
    expect course.head.get("{exam}/preview").json_at("needs_approval") == lowered
    expect course.release(exam).text_at("error") == "approval_needed"
    expect ta.delete("{exam}/responses/a").text_at("error") == "grade_released"
  })
}

test "the history shows who released what, and whose lower grades they approved" {
  with_released((course, exam) => {
    _ = course.instructor.post("{exam}/rulings", rulings(["q1 accents 0"]))
    expect log_in("office").put("{course.path}/head", `{"head":"ann-ta"}`).status() == 200
    expect Course { ..course, head: course.instructor }.release(exam, ["d"]).status() == 201

    shown = course.instructor.get("{exam}/releases")
    expect shown.text_at("releases.0.by") == "ann" and shown.int_at("releases.0.changes.size") == 4
    expect shown.text_at("releases.1.by") == "ann-ta"
    expect shown.json_at("releases.1.approved_lower") == `["d"]`
    expect shown.json_at("releases.1.changes.0.before.points") == "2.00"
    expect shown.json_at("releases.1.changes.0.after.points") == "1.00"
  })
}

test "trying a ruling out gives no revision to release" {
  with_server(() => {
    course = new_course("ann")
    exam = course.add_marked_quiz()
    tried = course.head.post("{exam}/rulings/preview", rulings(["q2 accents 0"]))
    expect tried.json_at("changes.0.after.points") == "2.00" and not tried.contains("revision")
  })
}

type Tenths = Int where 0 <= it <= 19

test "whichever preview the head takes a revision from, they release the grades that it showed" (
  first: Tenths,
  second: Tenths,
) {
  rows = ["q1 accents {first / 10}.{first % 10}", "q2 accents {second / 10}.{second % 10}"]
  (proposed, is_trial) = (rulings(rows.map(row => row[..])), each(false, true))
  with_server(() => {
    course = new_course("ann")
    exam = course.add_marked_quiz()
    shown = if is_trial {
      course.head.post("{exam}/rulings/preview", proposed)
    } else {
      _ = course.head.post("{exam}/rulings", proposed)
      course.head.get("{exam}/preview")
    }

    if is_trial and not shown.contains("revision") { return }
    _ = course.head.post("{exam}/releases", release_body(shown.int_at("revision")))
    released = course.head.get("{exam}/grades")
    scores = Map.of(
      [0, 1, 2, 3],
      i => (released.text_at("grades.{i}.student"), released.json_at("grades.{i}.score")),
    )
    for i in 0..shown.int_at("changes.size") {
      expect scores.get(shown.text_at("changes.{i}.student"))
        == some(shown.json_at("changes.{i}.after"))
    }
  })
}
