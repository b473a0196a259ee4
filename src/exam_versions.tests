import bytes
import codec
import ./grades { Grade, Mark, Score }
import ./previews { Preview }
import ./questions { Appeal }

test "an exam from before the grouping changed keeps its rulings, and needs a new preview" {
  var question = Question("chat [noir]", :french, 2, true)
  question.rule([([:different_words], 0), ([:extra_words], 1.5)])
  questions: Map<Label, Question> = Map.of_pairs([("q1", question)])

  saved = ExamV1 { title: "Quiz", language: :french, pass_percent: 60, questions, revision: 7 }
  fifth = ExamV5.upgrade(ExamV4.upgrade(ExamV3.upgrade(ExamV2.upgrade(saved))))
  expect Exam.upgrade(ExamV6.upgrade(fifth))
    == Exam { title: "Quiz", language: :french, pass_percent: 60, questions, revision: 13 }
}

test "an exam from before each later change to the grouping needs a new preview too" {
  questions: Map<Label, Question> = Map.of_pairs([("q1", Question("l'eau", :french, 2, true))])
  saved = ExamV3 { title: "Quiz", language: :french, pass_percent: 60, questions, revision: 7 }
  upgraded = ExamV4.upgrade(saved)
  expect upgraded
    == ExamV4 { title: "Quiz", language: :french, pass_percent: 60, questions, revision: 8 }
  expect ExamV5.upgrade(upgraded)
    == ExamV5 { title: "Quiz", language: :french, pass_percent: 60, questions, revision: 9 }
}

test "an answer that an upgrade moves takes its new group's ruling, in a new preview" {
  var question = Question("el niño habló", :spanish, 2, true)
  question.rule([([:extra_words], 1.5), ([:accents, :extra_words], 1), ([:accents], 1)])
  questions: Map<Label, Question> = Map.of_pairs([("q1", question)])
  saved = ExamV4 { title: "Ayer", language: :spanish, pass_percent: 50, questions, revision: 4 }

  // Version 4 put both answers in groups with `accents`.
  written: List<(Text, Answer)> = [("s1", "el niño habló también"), ("s2", "el nino habló")]
  papers = written.map(((id, answer)) => (id, Paper { answers: Map.of_pairs([("q1", answer)]) }))
  score = Score { points: 1, out_of: 2, passed: true }
  released: grades.Grades = Map.of(written, ((id, answer)) => {
    (id, Grade { marks: Map.of_pairs([("q1", Mark { answer, points: 1 })]), score })
  })

  exam = Exam.upgrade(ExamV6.upgrade(ExamV5.upgrade(saved)))
  shown = Preview(exam.revision, before: released, after: grades.of_exam(exam, papers), released)
  expect shown.revision == 7 and shown.waiting == 0 and shown.needs_approval.is_empty()
  expect shown.changes.map(change => (change.student, change.before?.points, change.after.points))
    == [("s1", 1, 1.5)]
}

test "an exam that was saved before schemes has none, and keeps its rulings" {
  // The last build without schemes wrote this row.
  row = "8600006c2d553594811cb78eb905445175697a6242713185b11f802a79a053db5cec0161486c6520"
    + "636166c3a9486c6520636166c3a918c86461c0d966189662c044ecc0d9661864c0332019881307"
  var exam = Exam { ..quiz(), revision: 9, scheme: Scheme.empty() }
  exam.rule("q1", [([:articles], 1.5), ([:accents, :articles], 1)])
  expect bytes.read_row<Exam>(codec.from_hex(row) else panic("that's hex")) == some(exam)
}

test "an exam that was saved before appeals has none, and keeps its scheme and rulings" {
  // The last build without appeals wrote this row.
  row = "8700006c2d5535ff5f94811cb78eb905445175697a6242713185b11f802a79a053db5cec0161486c6520"
    + "636166c3a9486c6520636166c3a918c86261c050cc18328125cf644e7465737465645f616363656e7473"
    + "19c4094861727469636c657319c409c0332019881307"
  var exam = Exam { ..quiz(), revision: 9, scheme: articles_cost(25) }
  exam.rule("q1", [([:different_words], 0.5)])
  expect exam.questions.all((_, question) => question.appeals.is_empty())
  expect bytes.read_row<Exam>(codec.from_hex(row) else panic("that's hex")) == some(exam)
}

test "an exam that was saved before keys closed their gaps has them read again, in a new preview" {
  // The last build before that wrote this row, at revision 7.
  row = "8700006c2d5535ff5f94811cb78eb905445175697a6442713186b11f802a79a04ad553db5cec016255c3a9"
    + "6c2074726162616a6120656e204d61647269645174726162616a6120656e204d6164726964575bc3a96c5d"
    + "2074726162616a6120656e204d61647269646018c86042713286b11f802a79a04ad553db5cec01624dc2bf"
    + "74c3ba206861626c61733f4ac2bf206861626c61733f4fc2bf5b74c3ba5d206861626c61733fa10311315f"
    + "9d53db42733248c2bf636f6d65733f183218c86261c0935e18648125cf664e7465737465645f616363656e"
    + "747319c4094861727469636c657319e8034a776f72645f6f72646572197017c015a719881307"
  moved = Question("[él] trabaja en Madrid", :spanish, 2, true)
  var asked = Question("¿[tú] hablas?", :spanish, 2, true)
  asked.rule([([:endings], 1)])
  asked.settle(Appeal { student: "s2", answer: "¿comes?", points: 0.5 }, [:different_words])
  deductions: schemes.Deductions =
    Map.of_pairs([(:tested_accents, 25), (:kind(:articles), 10), (:kind(:word_order), 60)])
  var exam = Exam { ..exam_of([moved, asked], :spanish), revision: 9, scheme: Scheme(deductions) }
  expect bytes.read_row<Exam>(codec.from_hex(row) else panic("that's hex")) == some(exam)

  // That build released this answer with 1.3.
  _ = exam.questions.swap_remove("q2")
  expect_fall(exam, "trabaja el en Madrid", from: 1.3, to: 0.3)
}

// s1 has been released with a pass for their answer to q1, which is the exam's only question.
fn expect_fall(exam: Exam, answer: Answer, from: Points, to: Points) {
  grade = Grade {
    marks: Map.of_pairs([("q1", Mark { answer, points: from })]),
    score: Score { points: from, out_of: 2, passed: true },
  }

  released: grades.Grades = Map.of_pairs([("s1", grade)])
  draft = grades.of_exam(exam, [("s1", Paper { answers: Map.of_pairs([("q1", answer)]) })])
  shown = Preview(exam.revision, before: released, after: draft, released)
  expect shown.changes.map(change => change.after.points) == [to] and shown.needs_approval == ["s1"]
}

test "an exam from when a wrong accent could hide an article keeps its decisions, in a new preview" {
  // The last such build wrote this row, at revision 7.
  row = "8700006c2d5535ff5f94811cb78eb906445175697a6242713186b11f802a79a04ad553db5cec016252c3"
    + "a96c206861626c612065737061c3b16f6c53656c6c61206861626c612065737061c3b16f6c581928c3a9"
    + "6c7c656c6c6129206861626c612065737061c3b16f6ca10311315f9d53db427332466e6f2073c3a91832"
    + "18c86261c0935e18648125cf684e7465737465645f616363656e747319c4094861727469636c65731970"
    + "174a776f72645f6f726465721970174b65787472615f776f72647319e803c015a719881307"
  var question = Question("(él|ella) habla español", :spanish, 2, true)
  question.rule([([:endings], 1)])
  question.settle(Appeal { student: "s2", answer: "no sé", points: 0.5 }, [:different_words])
  deductions: schemes.Deductions = Map.of_pairs([
    (:tested_accents, 25),
    (:kind(:articles), 60),
    (:kind(:word_order), 60),
    (:kind(:extra_words), 10),
  ])
  exam = Exam { ..exam_of([question], :spanish), revision: 8, scheme: Scheme(deductions) }
  expect bytes.read_row<Exam>(codec.from_hex(row) else panic("that's hex")) == some(exam)
  expect_fall(exam, "ella habla el espanol", from: 1.3, to: 0.3)
}
