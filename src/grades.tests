import ./exams { exam_of }
import ./questions { Appeal, Question }
import ./schemes { Scheme }

fn score(points: Total, out_of: Total, passed: Bool = true) -> Score {
  Score { points, out_of, passed }
}

expect Score(3, 5, 60).passed and not Score(2.99, 5, 60).passed
expect Score(2, 3, 66.66).passed and not Score(2, 3, 66.67).passed
expect Score(0, 5, 0).passed and Score(50_000, 50_000, 100).passed

test "a grade is lower if its points, its share or its pass is lost" {
  expect score(7.99, 10).is_lower_than(score(8, 10))
  expect score(8, 12).is_lower_than(score(8, 10))
  expect score(7, 7).is_lower_than(score(8, 10))
  expect score(8, 10, passed: false).is_lower_than(score(8, 10))
  expect not score(8, 10).is_lower_than(score(8, 10, passed: each(false, true)))
  expect not score(16, 20).is_lower_than(score(8, 10))
  expect not score(0, 12, passed: false).is_lower_than(score(0, 10, passed: false))
}

test "accepted, ruled, waiting and blank answers add up" {
  var question = Question("le café", :french, 2, false)
  question.rule([([:accents], 1.5)])
  exam = exam_of([question, question], pass_percent: 75)

  graded = of_exam(exam, [
    ("a", paper(["le café", "le cafe"])),
    ("b", paper(["le  cafe", "café"])),
    ("c", paper([])),
  ])
  expect graded.values().map(grade => grade.score)
    == [score(3.5, 4), score(1.5, 4, false), score(0, 4, false)]
  expect graded.values().map(grade => grade.waiting()) == [0, 1, 0]
}

test "the scheme's points count like a ruling's" {
  var exam = exam_of([Question("le café", :french, 2, true)], pass_percent: 75)

  exam.replace_scheme(Scheme(Map.of_pairs([(:tested_accents, 25), (:kind(:missing_words), 0)])))
  exam.rule("q1", [([:articles], 1)])

  written = ["le café", "le cafe", "la cafe", "le cafés", ""]
  graded = of_exam(exam, written.map(answer => ("{answer}", paper([answer])))).values()
  expect graded.map(grade => grade.score.points) == [2, 1.5, 0.5, 0, 0]
  expect graded.map(grade => grade.waiting()) == [0, 0, 0, 1, 0]
}

test "an appeal's points go to each identical answer, and to no other in its group" {
  var question = Question("le café", :french, 2, false)
  question.settle(Appeal { student: "a", answer: "le moka", points: 1.5 }, [:different_words])
  exam = exam_of([question], pass_percent: 75)

  graded = of_exam(exam, [
    ("a", paper(["le moka"])),
    ("b", paper([" le  moka"])),
    ("c", paper(["le vélo"])),
  ])
  expect graded.values().map(grade => grade.score)
    == [score(1.5, 2), score(1.5, 2), score(0, 2, false)]
  expect graded.values().map(grade => grade.waiting()) == [0, 0, 1]
}

fn paper(answers: [Str]) -> Paper {
  var written = Paper {}
  for at, answer in answers { written.answers["q{at + 1}"] = answer }
  written
}
