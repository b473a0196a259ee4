test "an exam from before the grouping changed keeps its rulings, and needs a new preview" {
  var question = Question("chat [noir]", 2, true)
  question.rule([([:different_words], 0), ([:extra_words], 1.5)])
  questions: Map<Label, Question> = Map.of_pairs([("q1", question)])

  saved = ExamV1 { title: "Quiz", language: :french, pass_percent: 60, questions, revision: 7 }
  expect Exam.upgrade(ExamV2.upgrade(saved))
    == Exam { title: "Quiz", language: :french, pass_percent: 60, questions, revision: 9 }
}
