// Where accents are tested, an appeal mustn't leave a wrong accent earning as much as the right
// one. This finds two answers for which it does. The terms that the claims use come last.
import error
import ./exams { Exam, Label }
import ./grades { Grades }
import ./marking { Verdict }
import ./phrases { without_accents }
import ./questions { Points, Question }

// A student's answer that's under appeal, or differs from such a one only in accents. `plain` is
// the answer without its accents, and `points` is none while it waits.
pub data AppealVariant {
  student: Text,
  plain: Text,
  points: Points?,
  has_wrong_accent: Bool,
  is_appealed: Bool,
}

// `wrong` and `right` are the students who wrote the two answers.
pub data Clash { question: Label, wrong: Text, right: Text }

// Returns the first that the grades have.
pub fn find_clash(exam: Exam, graded: Grades) -> Clash? {
  claim (result is none) == has_no_clash(exam, graded)

  for id, question in exam.questions {
    if not question.tests_accents or question.appeals.is_empty() { continue }
    written = answers_to(id, graded)
    if find_among(exam, id, question, written) is some(clash) { return clash }
  }

  none
}

fn answers_to(id: Label, graded: Grades) -> List<(Text, Text)> {
  claim every student, grade in graded {
    if grade.marks.get(id) is some(mark) { result.has((student, mark.answer)) }
  }

  claim every (student, answer) in result {
    graded.get(student)?.marks.get(id) is some(mark) and mark.answer == answer
  }

  var written = List<(Text, Text)>()
  for student, grade in graded {
    if grade.marks.get(id) is some(mark) { written.push((student, mark.answer)) }
  }

  written
}

fn find_among(exam: Exam, id: Label, question: Question, written: [(Text, Text)]) -> Clash? {
  require question.tests_accents
  claim (result is none) == every (_, wrong) in written {
    every (_, right) in written { not is_broken_by(exam, question, wrong, right) }
  }

  appealed = question.appeals.map(appeal => appeal.answer)
  variants = mark_variants(exam, question, written, of: appealed)
  for wrong in variants {
    if variants.first_where(right => wrong.clashes_with(right)) is some(right) {
      return Clash { question: id, wrong: wrong.student, right: right.student }
    }
  }

  none
}

// Returns the first that one answer has with any of the others, whichever has the wrong accent.
pub fn AppealVariant.find_clash(self, id: Label, others: [AppealVariant]) -> Clash? {
  other = try others.first_where(other => @clashes_with(other) or other.clashes_with(self))
  (wrong, right) = if @has_wrong_accent {
    (@student, other.student)
  } else {
    (other.student, @student)
  }

  Clash { question: id, wrong, right }
}

// `written` has students and their tidied answers. This marks those that differ in nothing but
// accents from one in `of`.
pub fn mark_variants(
  exam: Exam,
  question: Question,
  written: [(Text, Text)],
  of: [Text],
) -> List<AppealVariant> {
  claim every each in result {
    any (student, answer) in written { is_marked(exam, question, student, answer, each) }
  }

  claim every (student, answer) in written {
    if any one in of { without_accents(one) == without_accents(answer) } {
      any each in result { is_marked(exam, question, student, answer, each) }
    }
  }

  wanted = Set.of(of.map(answer => without_accents(answer)))
  matching = written.filter(((_, answer)) => wanted.has(without_accents(answer)))
  answers = matching.map(((_, answer)) => answer)
  verdicts = marking.mark_answers(question, exam.scheme, exam.language, answers)
  matching.map(((student, answer)) => {
    AppealVariant(
      question,
      student,
      answer,
      verdicts.get(answer) else panic("each answer has a verdict"),
    )
  })
}

pub fn AppealVariant.new(
  question: Question,
  student: Str,
  answer: Str,
  verdict: Verdict,
) -> AppealVariant {
  group = verdict.comparison?.group
  AppealVariant {
    student,
    plain: without_accents(answer),
    points: verdict.points,
    has_wrong_accent: group is some(kinds) and kinds.has(:accents),
    is_appealed: group is some(kinds) and question.appealed_points(answer, kinds) is not none,
  }
}

fn AppealVariant.clashes_with(self, right: AppealVariant) -> Bool {
  @has_wrong_accent
    and not right.has_wrong_accent
    and (@is_appealed or right.is_appealed)
    and @points is some(earned)
    and right.points is some(deserved)
    and earned > 0
    and earned >= deserved
    and @plain == right.plain
}

// The students' ids go in a sentence, which keeps them out of the log.
pub fn Clash.refusal(self) -> error.Error {
  error.with_sentence(
    exams.accent_ignored(@question),
    `{question}: tests accents, so {wrong} has to earn less than {right}, or nothing`,
    [("question", @question), ("wrong", @wrong), ("right", @right)],
  )
}

pub spec fn has_no_clash(exam: Exam, graded: Grades) -> Bool {
  every id, question in exam.questions {
    every _, first in graded {
      every _, second in graded {
        if first.marks.get(id) is some(wrong) and second.marks.get(id) is some(right) {
          not is_broken_by(exam, question, wrong.answer, right.answer)
        }
      }
    }
  }
}

// What NOTES.md's rule 2 says of appeals and releases, for two tidied answers.
spec fn is_broken_by(exam: Exam, question: Question, wrong: Str, right: Str) -> Bool {
  first = marking.verdict_for(question, exam.scheme, exam.language, wrong)
  second = marking.verdict_for(question, exam.scheme, exam.language, right)
  question.tests_accents
    and without_accents(wrong) == without_accents(right)
    and has_accents(first)
    and not has_accents(second)
    and (is_by_appeal(question, wrong, first) or is_by_appeal(question, right, second))
    and first.points is some(earned)
    and second.points is some(other)
    and not (earned < other or earned == 0)
}

spec fn is_marked(
  exam: Exam,
  question: Question,
  student: Str,
  answer: Str,
  variant: AppealVariant,
) -> Bool {
  verdict = marking.verdict_for(question, exam.scheme, exam.language, answer)
  variant.student == student
    and variant.plain == without_accents(answer)
    and variant.points == verdict.points
    and variant.has_wrong_accent == has_accents(verdict)
    and variant.is_appealed == is_by_appeal(question, answer, verdict)
}

spec fn has_accents(verdict: Verdict) -> Bool {
  verdict.comparison is some(comparison) and comparison.group.has(:accents)
}

spec fn is_by_appeal(question: Question, answer: Str, verdict: Verdict) -> Bool {
  verdict.comparison is some(comparison)
    and question.appealed_points(answer, comparison.group) is not none
}
