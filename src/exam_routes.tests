import server/scenarios
import ./scenes { log_in, new_course, quiz, with_server }

with scenarios

test "an instructor uploads a key, sees what it accepts, and replaces it" {
  with_server(() => {
    course = new_course("ann")
    exam = course.add_quiz()
    expect course.head.get("{course.path}/exams").text_at("exams.0.title") == "Quiz"
    expect course.head.get(exam).json_at("questions.0.accepted") == `["un élève","élève"]`

    expect course.instructor.put(exam, quiz.replace("[un] ", "")).int_at("revision") == 2
    expect course.head.get(exam).json_at("questions.0.accepted") == `["élève"]`
  })
}

test "a key is read in its exam's language" {
  language = each(Language.all)
  question = NewQuestion { id: "q1", key: "l'[ancienne] école", points: 2, tests_accents: true }
  exam = NewExam { title: "Quiz", language, pass_percent: 50, questions: [question] }.to_exam()
  expect exam.questions.values()[0].accepted.has("l'école") == (language is :french | :italian)
}

test "a bad exam is refused, with the field that's at fault" {
  with_server(() => {
    course = new_course("ann")
    for (good, bad, field) in [
      ("[un] élève", "[un élève", "questions[0].key"),
      ("nous parlons", "[oui]", "questions[2].key"),
      (`"q2"`, `"q1"`, "questions[1].id"),
      (`"q2"`, `"q/2"`, "questions[1].id"),
      (`"points":1`, `"points":0`, "questions[2].points"),
      (`"points":1`, `"points":0.125`, "questions[2].points"),
      (`,"tests_accents":true`, "", "questions[0].tests_accents"),
      (":60", ":100.01", "pass_percent"),
      ("french", "klingon", "language"),
    ] {
      reply = course.instructor.post("{course.path}/exams", quiz.replace(good, bad))
      expect reply.status() == 400 and reply.text_at("field") == field
    }
  })
}

test "nobody outside a course finds its exams" {
  with_server(() => {
    (french, spanish) = (new_course("ann"), new_course("bo"))
    exam = french.add_quiz()
    for outsider in [spanish.head, log_in("office")] {
      expect outsider.get(exam).status() == 404 and outsider.put(exam, quiz).status() == 404
    }

    expect spanish.head.get(exam.replace(french.path, spanish.path)).status() == 404
  })
}
