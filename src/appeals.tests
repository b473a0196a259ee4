import server/saved_state
import ./exams { exam_of }
import ./questions { Question }
import ./state { with_course }

type Pick = Int where 0 <= it <= 2

test "a student is listed just if their own appeal would mark their answer, without anyone else's" (
  settled: List<(Pick, Pick)>,
) {
  tests_accents = each(true, false)
  first = Question("la voiture rouge", :french, 2, tests_accents)
  var state = with_course()
  teacher = access.head(state, saved_state.fake_tx("ann", Moment.epoch()), "c").teacher
  state.add_exam(teacher, "quiz", exam_of([first]))

  (written, points): ([Str; 3], [Points; 3]) =
    (["le velo rouge", "le vélo rouge", "l'auto"], [2, 0.5, 0])
  for at, (answer, given) in settled.first_items(6) {
    paper = Paper { answers: Map.of_pairs([("q1", written[answer])]) }
    _ = state.add_papers(teacher, "quiz", Map.of_pairs([("s{at}", paper)]))
    decision = Decision { student: "s{at}", question: "q1", points: points[given] }
    _ = Hearing(state, teacher, "quiz", decision).save(edit state, teacher)
  }

  // The new key may accept an answer, or find a wrong accent in it.
  key = "(la voiture|{each("le bus", "le vélo", "le velo", "le vélo|le velo")}) rouge"
  later = Question(key, :french, 2, tests_accents)
  var exam = state.exam(teacher, "quiz")
  exam.replace_key(exam_of([later]))

  // With no rulings, an answer that isn't accepted only has points by an appeal.
  question = exam.questions.get("q1") else panic("the new key has it")
  marking_alone = question.appeals.filter(own => {
    var alone = copy question
    alone.end_appeals(other => other != own)
    not alone.accepted.has(own.answer)
      and marking.verdict_for(alone, exam.scheme, :french, own.answer).points == some(own.points)
  })

  expect in_force(exam).map(view => view.student) == marking_alone.map(own => own.student)
  for view in in_force(exam) {
    expect marking.verdict_for(question, exam.scheme, :french, view.answer).points == view.points
  }
}
