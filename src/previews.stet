// What would change if one set of grades replaced another.
import json { Json }
import ./exams { Label }
import ./grades { Grade, Grades, is_worse, Mark, Score }

// `before` is none for a question that's new, and `after` for one that was removed.
pub data MarkChange { question: Label, before: Mark?, after: Mark? }
pub MarkChange is Json { writes_null = true }

// `before` is none for a student who had no grade.
pub data Change { student: Text, before: Score?, after: Score, marks: List<MarkChange> }
pub Change is Json { writes_null = true }

// `waiting` counts the answers that would still need a ruling, and `needs_approval` lists the
// students who would have a lower grade than their released one. `revision` is the one to release
// for these grades, so it's none if they come from rulings that haven't been saved.
pub data Preview is Json {
  revision: Int?,
  students: Int,
  waiting: Int,
  passes_before: Int,
  passes_after: Int,
  needs_approval: List<Text>,
  changes: List<Change>,
}

pub fn Preview.new(revision: Int?, before: Grades, after: Grades, released: Grades) -> Preview {
  claim result.revision == revision and result.students == after.size
  claim every student: Text {
    result.needs_approval.has(student) == falls(student, released, after)
  }

  claim lists_the_changes(result.changes, before, after)
  claim (result.waiting == 0) == every _, grade in after { grades.is_fully_marked(grade) }
  claim result.passes_before == before.values().count(grade => grade.score.passed)
  claim result.passes_after == after.values().count(grade => grade.score.passed)

  Preview {
    revision,
    students: after.size,
    waiting: after.values().sum(grade => grade.waiting()),
    passes_before: before.count((_, grade) => grade.score.passed),
    passes_after: after.count((_, grade) => grade.score.passed),
    needs_approval: lowered(released, after),
    changes: changes(before, after),
  }
}

pub spec fn falls(student: Text, released: Grades, after: Grades) -> Bool {
  released.get(student) is some(was)
    and after.get(student) is some(now)
    and is_worse(now.score, was.score)
}

// No grade changes without being listed, and each one that's listed changes as it's shown.
pub spec fn lists_the_changes(listed: [Change], before: Grades, after: Grades) -> Bool {
  opaque

  misses_none = every student, grade in after {
    before.get(student) == some(grade) or any change in listed { change.student == student }
  }

  misses_none and every change in listed { is_shown_truly(change, before, after) }
}

spec fn is_shown_truly(change: Change, before: Grades, after: Grades) -> Bool {
  after.get(change.student) is some(grade)
    and before.get(change.student) != some(grade)
    and change.before == before.get(change.student)?.score
    and change.after == grade.score
    and lists_the_marks(change.marks, before.get(change.student)?.marks else Map(), grade.marks)
}

spec fn lists_the_marks(
  listed: [MarkChange],
  before: Map<Label, Mark>,
  after: Map<Label, Mark>,
) -> Bool {
  opaque

  are_true = every change in listed {
    change.before == before.get(change.question) and change.after == after.get(change.question)
  }

  are_true and every id: Label {
    (before.get(id) != after.get(id)) == any change in listed { change.question == id }
  }
}

pub proof fn equal_grades_have_the_same_changes(
  listed: [Change],
  before: Grades,
  after: Grades,
  same: Grades,
) {
  require lists_the_changes(listed, before, after)
  require every student: Text { same.get(student) == after.get(student) }
  claim lists_the_changes(listed, before, same)

  prove every student, grade in same { after.get(student) == some(grade) }
  prove every student, grade in same {
    before.get(student) == some(grade) or any change in listed { change.student == student }
  }

  prove every change in listed { is_shown_truly(change, before, same) }
}

fn lowered(released: Grades, after: Grades) -> List<Text> {
  after.keys().filter(student => {
    after.get(student) is some(grade)
      and released.get(student) is some(earlier)
      and grade.score.is_lower_than(earlier.score)
  })
}

// A grade whose marks moved is listed even if its total is the same.
fn changes(before: Grades, after: Grades) -> List<Change> {
  claim lists_the_changes(result, before, after)

  var found = List<Change>()
  for student, grade in after {
    earlier = before.get(student)
    if earlier == some(grade) { continue }
    marks = mark_changes(earlier?.marks else Map(), grade.marks)
    found.push(Change { student, before: earlier?.score, after: grade.score, marks })
  }

  found
}

fn mark_changes(before: Map<Label, Mark>, after: Map<Label, Mark>) -> List<MarkChange> {
  claim lists_the_marks(result, before, after)

  Set.of(after.keys() + before.keys())
    .map(question => MarkChange {
      question,
      before: before.get(question),
      after: after.get(question),
    })
    .filter(change => change.before != change.after)
}
