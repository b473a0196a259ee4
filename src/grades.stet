// Adds a student's marks up to a grade, and says when one grade is lower than another.
import json { Json }
import ./exams { Exam, Label, Paper, Percent }
import ./marking { Verdict }
import ./questions { Hundredths, Points }

// `points` is none while the answer's group waits for a ruling.
pub data Mark { answer: Text, points: Points? }
pub Mark is Json { writes_null = true }

pub type Total = Hundredths where 0 <= it <= 50_000
pub data Score is Json { points: Total, out_of: Total, passed: Bool }
pub data Grade { marks: Map<Label, Mark>, score: Score }

// By student.
pub type Grades = Map<Text, Grade>

// An answer that waits for a ruling counts as 0 for now.
pub fn of_exam(exam: Exam, papers: [(Text, Paper)]) -> Grades {
  var verdicts = Map<Label, List<Verdict>>()
  for id, question in exam.questions {
    written = papers.map(((_, paper)) => paper.answer_to(id))
    verdicts[id] = marking.mark_answers(question, exam.language, written)
  }

  out_of = exam.questions.values().sum(question => question.points)
  var grades: Grades = Map()
  for at, (student, _) in papers {
    var marks = Map<Label, Mark>()
    for id, column in verdicts {
      marks[id] = Mark { answer: column[at].answer, points: column[at].points }
    }

    points = marks.values().sum(mark => mark.points else 0)
    grades[student] = Grade { marks, score: Score(points, out_of, exam.pass_percent) }
  }

  grades
}

// Nothing is rounded, so 59.999% doesn't pass at 60%.
fn Score.new(points: Total, out_of: Total, pass_percent: Percent) -> Score {
  Score { points, out_of, passed: points.units * 10_000 >= pass_percent.units * out_of.units }
}

// A change to the key can move the possible points or the pass mark, so points aren't all that
// counts.
pub fn Score.is_lower_than(self, earlier: Score) -> Bool {
  @points < earlier.points
    or @points.units * earlier.out_of.units < earlier.points.units * @out_of.units
    or (earlier.passed and not @passed)
}

// Counts the answers that wait for a ruling.
pub fn Grade.waiting(self) -> Int { @marks.count((_, mark) => mark.points is none) }
