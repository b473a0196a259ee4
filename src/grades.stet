// Adds a student's marks up to a grade, and says when one grade is lower than another.
import json { Json }
import ./exams { Exam, Label, Paper, Percent }
import ./marking { Verdicts }
import ./questions { Hundredths, Points }

// `points` is none while the answer waits for a ruling.
pub data Mark { answer: Text, points: Points? }
pub Mark is Json { writes_null = true }

pub type Total = Hundredths where 0 <= it <= 50_000
pub data Score is Json { points: Total, out_of: Total, passed: Bool }
pub data Grade { marks: Map<Label, Mark>, score: Score }

// By student.
pub type Grades = Map<Text, Grade>

// An answer that waits for a ruling counts as 0 for now.
pub fn of_exam(exam: Exam, papers: [(Text, Paper)]) -> Grades {
  claim every _, grade in result { follows_key(exam, grade.marks) and adds_up(exam, grade) }
  claim every _, grade in result { grade.score.points <= grade.score.out_of }
  claim are_even_handed(result)

  // Everyone who has a paper gets a grade, which is for their own answers, and nobody else does.
  claim every (student, _) in papers { result.has(student) }
  claim every student, grade in result {
    any (writer, paper) in papers {
      writer == student and marks_whole_paper(exam, paper, grade.marks)
    }
  }

  verdicts = mark_each_question(exam, papers)
  out_of = exam.questions.values().sum(question => question.points)
  var grades: Grades = Map()
  for at, (student, paper) in papers {
    invariant every _, grade in grades { follows_key(exam, grade.marks) and adds_up(exam, grade) }
    invariant every _, grade in grades { grade.score.points <= grade.score.out_of }
    invariant every i in 0..at { grades.has(papers[i].0) }
    invariant every graded, grade in grades {
      any (writer, own) in papers {
        writer == graded and marks_whole_paper(exam, own, grade.marks)
      }
    }

    marks = mark_paper(paper, verdicts)
    prove follows_key(exam, marks)
    prove marks_whole_paper(exam, paper, marks)
    proof earns_at_most_full_points(exam, marks)
    points = marks.values().sum(mark => mark.points else 0)
    grades[student] = Grade { marks, score: Score(points, out_of, exam.pass_percent) }
  }

  grades
}

pub spec fn marks_whole_paper(exam: Exam, paper: Paper, marks: Map<Label, Mark>) -> Bool {
  every id, _ in exam.questions {
    marks.get(id) is some(mark) and mark.answer == paper.answer_to(id)
  }
}

pub spec fn adds_up(exam: Exam, grade: Grade) -> Bool {
  grade.score.points == grade.marks.values().sum(mark => mark.points else 0)
    and grade.score.out_of == exam.questions.values().sum(question => question.points)
    and grade.score.passed == reaches(grade.score, exam.pass_percent)
}

pub spec fn follows_key(exam: Exam, marks: Map<Label, Mark>) -> Bool {
  every id, mark in marks {
    exam.questions.get(id) is some(question)
      and mark.points
        == marking.verdict_for(question, exam.scheme, exam.language, mark.answer).points
      and (mark.points else 0) <= question.points
  }
}

pub spec fn are_even_handed(grades: Grades) -> Bool {
  every _, first in grades {
    every _, second in grades { agree(first, second) }
  }
}

// Wherever the two have the same answer to a question, they have the same points for it.
pub spec fn agree(first: Grade, second: Grade) -> Bool {
  every id, mark in first.marks {
    if second.marks.get(id) is some(other) and other.answer == mark.answer {
      other.points == mark.points
    }
  }
}

// Identical answers to the same question earn identical points.
pub proof fn identical_answers_earn_the_same(
  exam: Exam,
  papers: [(Text, Paper)],
  a: Text,
  b: Text,
  id: Label,
) {
  claim if of_exam(exam, papers).get(a)?.marks.get(id) is some(first)
      and of_exam(exam, papers).get(b)?.marks.get(id) is some(second)
      and first.answer == second.answer {
    first.points == second.points
  }
}

proof fn earns_at_most_full_points(exam: Exam, marks: Map<Label, Mark>) {
  require follows_key(exam, marks) and marks.keys() == exam.questions.keys()
  claim marks.values().sum(mark => mark.points else 0)
    <= exam.questions.values().sum(question => question.points)
}

fn mark_each_question(exam: Exam, papers: [(Text, Paper)]) -> Map<Label, Verdicts> {
  claim every id, verdicts in result { is_judged(exam, id, verdicts) }
  claim result.keys() == exam.questions.keys()

  var by_question = Map<Label, Verdicts>()
  for id, question in exam.questions {
    answers = papers.map(((_, paper)) => paper.answer_to(id))
    by_question[id] = marking.mark_answers(question, exam.scheme, exam.language, answers)
  }

  by_question
}

spec fn is_judged(exam: Exam, id: Label, verdicts: Verdicts) -> Bool {
  exam.questions.get(id) is some(question) and every answer, verdict in verdicts {
    verdict == marking.verdict_for(question, exam.scheme, exam.language, answer)
      and (verdict.points else 0) <= question.points
  }
}

fn mark_paper(paper: Paper, by_question: Map<Label, Verdicts>) -> Map<Label, Mark> {
  claim every id, mark in result {
    by_question.get(id)?.get(mark.answer) is some(verdict) and mark.points == verdict.points
  }

  claim result.keys() == by_question.keys()
  claim every id, _ in by_question {
    result.get(id) is some(mark) and mark.answer == paper.answer_to(id)
  }

  var marks = Map<Label, Mark>()
  for id, verdicts in by_question {
    answer = paper.answer_to(id)
    verdict = verdicts.get(answer) else panic("each answer has a verdict")
    marks[id] = Mark { answer, points: verdict.points }
  }

  marks
}

// Nothing is rounded, so 59.999% doesn't pass at 60%.
fn Score.new(points: Total, out_of: Total, pass_percent: Percent) -> Score {
  claim result.points == points and result.out_of == out_of
  claim result.passed == reaches(result, pass_percent)

  // Full marks always pass, and no marks only pass if nothing is needed.
  claim if points == out_of { result.passed }
  claim if points == 0 and out_of > 0 { result.passed == (pass_percent == 0) }

  Score { points, out_of, passed: points.units * 10_000 >= pass_percent.units * out_of.units }
}

// A change to the key can move the possible points or the pass mark, so points aren't all that
// counts.
pub fn Score.is_lower_than(self, earlier: Score) -> Bool {
  claim result == is_worse(self, earlier)

  // Whoever isn't asked about keeps their points and their pass,
  claim if not result {
    @points >= earlier.points and (@passed or not earlier.passed)
  }

  // and still reaches any percentage that they reached before.
  claim if not result and earlier.out_of > 0 {
    every percent: Percent {
      if reaches(earlier, percent) { reaches(self, percent) }
    }
  }

  @points < earlier.points
    or @points.units * earlier.out_of.units < earlier.points.units * @out_of.units
    or (earlier.passed and not @passed)
}

// README.md's lower grade. The shares are compared by cross-multiplying, so nothing is rounded.
pub spec fn is_worse(now: Score, earlier: Score) -> Bool {
  has_fewer_points = now.points < earlier.points
  has_smaller_share =
    now.points.units * earlier.out_of.units < earlier.points.units * now.out_of.units
  has_fewer_points or has_smaller_share or (earlier.passed and not now.passed)
}

// A unit is a hundredth, of a point or of a percent.
spec fn reaches(score: Score, percent: Percent) -> Bool {
  100 * 100 * score.points.units >= percent.units * score.out_of.units
}

// Counts the answers that wait for a ruling.
pub fn Grade.waiting(self) -> Int { @marks.count((_, mark) => mark.points is none) }

pub spec fn is_fully_marked(grade: Grade) -> Bool {
  every _, mark in grade.marks { mark.points is not none }
}
