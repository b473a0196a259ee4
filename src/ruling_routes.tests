import server/scenarios
import ./scenes { new_course, responses, rulings, with_server }

with scenarios

test "unmatched answers are grouped, with the largest group first" {
  with_server(() => {
    course = new_course("ann")
    (ta, exam) = (course.instructor, course.add_quiz())
    rows = ["a/élèves", "b/un eleve", "c/elève", "d/ ele\u{300}ve ", "e/élève", "f/ ", "g"]
    _ = ta.post("{exam}/responses", responses(rows))

    shown = ta.get("{exam}/groups")
    expect shown.int_at("questions.0.accepted") == 1 and shown.int_at("questions.0.blank") == 2
    expect shown.int_at("questions.0.groups.size") == 2
    expect shown.json_at("questions.0.groups.0")
      == `{"differences":["accents"],"points":null,"source":null,`
        + `"students":3,"answers":[{"answer":"elève","nearest":"élève","students":["c","d"]},`
        + `{"answer":"un eleve","nearest":"un élève","students":["b"]}]}`
    expect shown.json_at("questions.0.groups.1.differences") == `["endings"]`
  })
}

test "near misses share a ruling, with or without an optional word" {
  with_server(() => {
    course = new_course("ann")
    ta = course.instructor
    spanish = `{"title":"Edad","language":"spanish","pass_percent":50,"questions":[`
      + `{"id":"q1","key":"[yo] tengo veinte años","points":2,"tests_accents":true}]}`
    exam = "{course.path}/exams/{ta.post("{course.path}/exams", spanish).text_at("id")}"
    rows = [
      "a/yo tengo veinte años hoy",
      "b/tengo veinte años hoy",
      "c/soy veinte años",
      "d/tengo treinta años",
    ]
    _ = ta.post("{exam}/responses", responses(rows))
    _ = ta.post("{exam}/rulings", rulings(["q1 extra_words 1.5", "q1 different_words 0"]))

    shown = ta.get("{exam}/groups")
    expect shown.json_at("questions.0.groups.0.differences") == `["extra_words"]`
    expect shown.text_at("questions.0.groups.0.answers.1.nearest") == "tengo veinte años"

    preview = course.head.get("{exam}/preview")
    expect preview.int_at("waiting") == 0
    expect List.filled_by(4, i => preview.json_at("changes.{i}.after.points"))
      == ["1.50", "1.50", "0.00", "0.00"]
  })
}

test "an added word earns the same with or without its accent, and a word of the key doesn't" {
  with_server(() => {
    course = new_course("ann")
    ta = course.instructor
    spanish = `{"title":"Ayer","language":"spanish","pass_percent":50,"questions":[`
      + `{"id":"q1","key":"el niño habló","points":2,"tests_accents":true}]}`
    exam = "{course.path}/exams/{ta.post("{course.path}/exams", spanish).text_at("id")}"
    rows = ["a/el niño habló también", "b/el niño habló tambien", "c/el nino habló también"]
    _ = ta.post("{exam}/responses", responses(rows))

    equal = rulings(["q1 extra_words 2", "q1 accents+extra_words 2"])
    expect ta.post("{exam}/rulings", equal).text_at("error") == "accent_ignored"

    _ = ta.post("{exam}/rulings", rulings(["q1 extra_words 2", "q1 accents+extra_words 1"]))
    preview = course.head.get("{exam}/preview")
    expect List.filled_by(3, i => preview.json_at("changes.{i}.after.points"))
      == ["2.00", "2.00", "1.00"]
  })
}

test "a ruling covers its group on one question, even before the group has answers" {
  with_server(() => {
    course = new_course("ann")
    (ta, exam) = (course.instructor, course.add_quiz())
    expect ta.post("{exam}/rulings", rulings(["q2 articles+accents 1.5"])).status() == 200
    expect ta.get("{exam}/groups").int_at("questions.1.groups.0.students") == 0

    _ = ta.post("{exam}/responses", responses(["a/le eleve/la cafe"]))
    shown = ta.get("{exam}/groups")
    expect shown.json_at("questions.0.groups.0.points") == "null"
    expect shown.json_at("questions.1.groups.0.points") == "1.50"
    expect shown.int_at("questions.1.groups.0.students") == 1

    _ = ta.post("{exam}/rulings", rulings(["q2 accents+articles null"]))
    expect ta.get("{exam}/groups").json_at("questions.1.groups.0.points") == "null"
  })
}

test "if one ruling is refused, none is saved" {
  with_server(() => {
    course = new_course("ann")
    (ta, exam) = (course.instructor, course.add_quiz())
    for (bad, status) in [
      ("q1 accents 2", 409),
      ("q3 endings 1.01", 409),
      ("q3 endings -1", 400),
      ("q3 handwriting 1", 400),
      ("q9 endings 1", 400),
      ("q2 accents 1", 400),
    ] {
      expect ta.post("{exam}/rulings", rulings(["q2 accents 2", bad])).status() == status
    }

    good = rulings(["q2 accents 2"])
    expect ta.post("{exam}/rulings", good.replace(`,"points":2`, "")).status() == 400
    expect ta.post("{exam}/rulings", good.replace(`"accents"`, "")).status() == 400
    expect ta.get("{exam}/groups").int_at("questions.1.groups.size") == 0
  })
}

test "trying a ruling out shows just the grades that it affects, and saves nothing" {
  with_server(() => {
    course = new_course("ann")
    (ta, exam) = (course.instructor, course.add_quiz())
    _ = ta.post("{exam}/responses", responses(["a/élève/le cafe", "b/élève/le café", "c/eleve"]))

    shown = ta.post("{exam}/rulings/preview", rulings(["q2 accents 1"]))
    expect shown.int_at("passes_before") == 1 and shown.int_at("passes_after") == 2
    expect shown.int_at("waiting") == 1
    expect shown.json_at("changes")
      == `[{"student":"a",`
        + `"before":{"points":2.00,"out_of":5.00,"passed":false},`
        + `"after":{"points":3.00,"out_of":5.00,"passed":true},"marks":[{"question":"q2",`
        + `"before":{"answer":"le cafe","points":null},"after":{"answer":"le cafe","points":1.00}}]}]`

    expect ta.get("{exam}/groups").json_at("questions.1.groups.0.points") == "null"
    expect ta.post("{exam}/rulings/preview", rulings(["q1 accents 2"])).status() == 409
  })
}

test "the groups of a large exam are tried out and ruled on together" {
  with_server(() => {
    course = new_course("ann")
    (ta, questions) = (course.instructor, List.filled_by(50, i => "q{i}"))
    keys = questions.map(id => `{"id":"` + id + `","key":"a","points":1,"tests_accents":true}`)
    large =
      `{"title":"Final","language":"french","pass_percent":50,"questions":[` + "{keys.join(",")}]}"
    exam = "{course.path}/exams/{ta.post("{course.path}/exams", large).text_at("id")}"

    kinds = Kind.all.map(kind => kind.name)
    groups = kinds[..3].flat_map(first => kinds[3..].map(second => "{first}+{second}"))
    rows = questions.flat_map(id => groups.map(group => "{id} {group} 0"))
    body = rulings(rows.map(row => row[..]))
    expect ta.post("{exam}/rulings/preview", body).status() == 200
    expect ta.post("{exam}/rulings", body).status() == 200
    expect ta.get("{exam}/groups").int_at("questions.49.groups.size") == 21
  })
}
