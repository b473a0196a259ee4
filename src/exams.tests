test "an exam from before the grouping changed keeps its rulings, and needs a new preview" {
  var question = Question("chat [noir]", 2, true)
  question.rule([([:different_words], 0), ([:extra_words], 1.5)])
  questions: Map<Label, Question> = Map.of_pairs([("q1", question)])

  saved = ExamV1 { title: "Quiz", language: :french, pass_percent: 60, questions, revision: 7 }
  expect Exam.upgrade(ExamV3.upgrade(ExamV2.upgrade(saved)))
    == Exam { title: "Quiz", language: :french, pass_percent: 60, questions, revision: 10 }
}

test "an exam from before the last change to the grouping needs a new preview too" {
  questions: Map<Label, Question> = Map.of_pairs([("q1", Question("l'eau", 2, true))])
  saved = ExamV3 { title: "Quiz", language: :french, pass_percent: 60, questions, revision: 7 }
  expect Exam.upgrade(saved)
    == Exam { title: "Quiz", language: :french, pass_percent: 60, questions, revision: 8 }
}
