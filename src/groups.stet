// Sorts a question's answers into groups, for an instructor to rule on.
import json { Json }
import ./differences { Group }
import ./exams { Exam, Label, Paper }
import ./marking
import ./questions { FullPoints, Points }

pub data AnswerView { answer: Text, nearest: Text, students: List<Text> = [] }

// A ruling on another group only reaches this one through the scheme, so that counts as `scheme`.
pub type Source = ruling | scheme

// `points` and `source` are none while the group waits for a ruling.
pub data GroupView {
  differences: Group,
  points: Points?,
  source: Source?,
  students: Int = 0,
  answers: List<AnswerView> = [],
}

pub GroupView is Json { writes_null = true }

// `accepted` and `blank` count the students whose answers need no ruling.
pub data QuestionGroups is Json {
  question: Label,
  points: FullPoints,
  tests_accents: Bool,
  accepted: Int,
  blank: Int,
  groups: List<GroupView>,
}

pub fn of_exam(exam: Exam, papers: [(Text, Paper)]) -> List<QuestionGroups> {
  exam.questions.map((id, question) => {
    written = papers.map(((_, paper)) => paper.answer_to(id))
    verdicts = marking.mark_answers(question, exam.scheme, exam.language, written)

    // A group with a ruling is listed even if it's empty, since a later upload would fall under it.
    var members = Map<Group, Map<Text, AnswerView>>()
    for group, _ in question.rulings { members[group] = Map() }
    for at, answer in written {
      verdict = verdicts.get(answer) else panic("each answer has a verdict")
      comparison = verdict.comparison else continue
      first = AnswerView { answer, nearest: question.accepted[comparison.nearest] }
      edit group = members.get_or_insert(comparison.group, Map())
      group.get_or_insert(answer, first).students.push(papers[at].0)
    }

    groups = members.map((group, views) => {
      points = exam.scheme.points_for(question, group)
      source: Source = if question.rulings.has(group) { :ruling } else { :scheme }
      GroupView {
        differences: group,
        points,
        source: if points is none { none } else { source },
        students: views.values().sum(view => view.students.size),
        answers: views.values().sorted_by(view => -view.students.size),
      }
    })

    QuestionGroups {
      question: id,
      points: question.points,
      tests_accents: question.tests_accents,
      accepted: written.count(answer => question.accepted.has(answer)),
      blank: written.count(answer => answer.is_empty()),
      groups: groups.sorted_by(group => -group.students),
    }
  })
}
