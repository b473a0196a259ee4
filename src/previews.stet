// What would change if one set of grades replaced another.
import json { Json }
import ./exams { Label }
import ./grades { Grade, Grades, Mark, Score }

// `before` is none for a question that's new, and `after` for one that was removed.
pub data MarkChange { question: Label, before: Mark?, after: Mark? }
pub MarkChange is Json { writes_null = true }

// `before` is none for a student who had no grade.
pub data Change { student: Text, before: Score?, after: Score, marks: List<MarkChange> }
pub Change is Json { writes_null = true }

// `waiting` counts the answers that would still need a ruling, and `needs_approval` lists the
// students who would have a lower grade than their released one.
pub data Preview is Json {
  revision: Int,
  students: Int,
  waiting: Int,
  passes_before: Int,
  passes_after: Int,
  needs_approval: List<Text>,
  changes: List<Change>,
}

pub fn Preview.new(revision: Int, before: Grades, after: Grades, released: Grades) -> Preview {
  Preview {
    revision,
    students: after.size,
    waiting: after.values().sum(grade => grade.waiting()),
    passes_before: before.count((_, grade) => grade.score.passed),
    passes_after: after.count((_, grade) => grade.score.passed),
    needs_approval: lowered(released, after),
    changes: changes(before, after),
  }
}

fn lowered(released: Grades, after: Grades) -> List<Text> {
  after.keys().filter(student => {
    after.get(student) is some(grade)
      and released.get(student) is some(earlier)
      and grade.score.is_lower_than(earlier.score)
  })
}

// A grade whose marks moved is listed even if its total is the same.
fn changes(before: Grades, after: Grades) -> List<Change> {
  var found = List<Change>()
  for student, grade in after {
    earlier = before.get(student)
    if earlier == some(grade) { continue }
    marks = mark_changes(earlier?.marks else Map(), grade.marks)
    found.push(Change { student, before: earlier?.score, after: grade.score, marks })
  }

  found
}

fn mark_changes(before: Map<Label, Mark>, after: Map<Label, Mark>) -> List<MarkChange> {
  Set.of(after.keys() + before.keys())
    .map(question => MarkChange {
      question,
      before: before.get(question),
      after: after.get(question),
    })
    .filter(change => change.before != change.after)
}
