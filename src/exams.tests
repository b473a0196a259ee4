// An exam with those questions, as q1, q2 and so on.
pub fn exam_of(
  asked: [Question],
  language: Language = :french,
  pass_percent: Percent = 50,
) -> Exam {
  var exam = Exam { title: "Quiz", language, pass_percent, questions: Map() }
  for at, question in asked { exam.questions["q{at + 1}"] = question }
  exam
}

fn quiz(tests_accents: Bool = true) -> Exam {
  exam_of([Question("le café", :french, 2, tests_accents)])
}

fn articles_cost(percent: Percent) -> Scheme {
  Scheme(Map.of_pairs([(:tested_accents, 25), (:kind(:articles), percent)]))
}

test "neither a ruling nor a scheme may make a tested accent free" {
  var exam = quiz()
  exam.replace_scheme(articles_cost(25))
  exam.rule("q1", [([:accents, :articles], 1.49)])

  before = copy exam
  expect exam.rule("q1", [([:accents, :articles], 1.5)]) fails error.Error { status: 409, .. }
  expect exam.replace_scheme(articles_cost(25.01)) fails error.Error { status: 409, .. }
  expect exam == before

  // There's nothing left to lose.
  exam.rule("q1", [([:accents, :articles], 0)])
  exam.replace_scheme(articles_cost(100))
}

test "an accent may be free where it isn't tested, until a new key tests it" {
  var exam = quiz(tests_accents: false)
  exam.replace_scheme(articles_cost(25))
  exam.rule("q1", [([:accents, :articles], 2)])

  exam.replace_key(quiz())
  expect exam.scheme == articles_cost(25) and exam.questions == quiz().questions
}
