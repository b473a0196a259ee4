// Released grades. `State.release` is the only way to change them.
part of state

// `revision` is the key of the release that last changed this grade.
data ReleasedGrade { grade: Grade, revision: Int }

type GradeTable = store.Table<(Text, Text, Text), ReleasedGrade>

pub data ScoreChange { student: Text, before: Score?, after: Score }
pub ScoreChange is Json { writes_null = true }

fn ScoreChange.is_lower(self) -> Bool { @before is some(earlier) and @after.is_lower_than(earlier) }

// `by` is the head who committed it, and `approved` has the students whose grades they let fall.
pub data Release { by: Text, at: Moment, approved: Set<Text>, changes: List<ScoreChange> }

// The grades that one revision of an exam gives. Marking can take too long to hold up other
// writers, so this is made in a read, and its revision is checked again when it's released.
pub type Draft {
  course: Text,
  exam: Text,
  pub readonly revision: Int,
  pub readonly grades: Grades,
  clash: Clash?,
}
  claim grades.are_even_handed(@grades)

pub fn State.draft(self, teacher: Teacher, exam: Str) -> Draft {
  claim succeeds == (@exams.row((teacher.course, exam)) is not none)
  claim if fails refusal { identical(refusal, error.not_found()) }
  claim if succeeds {
    result.course == teacher.course and result.exam == exam and @is_current(result)
  }

  claim if succeeds and @exams.row((teacher.course, exam)) is some(row) {
    (result.clash is none) == appeal_accents.has_no_clash(row, result.grades)
  }

  stored = @exam(teacher, exam)
  graded = grades.of_exam(stored, @papers(teacher, exam))
  clash = appeal_accents.find_clash(stored, graded)
  Draft { course: teacher.course, exam, revision: stored.revision, grades: graded, clash }
}

// The draft has a grade for just the students who have a paper, by today's key, scheme and rulings.
spec fn State.is_current(self, draft: Draft) -> Bool {
  @exams.row((draft.course, draft.exam)) is some(exam)
    and draft.revision == exam.revision
    and every student: Text {
      match (@papers.row((draft.course, draft.exam, student)), draft.grades.get(student)) {
        (some(paper), some(grade)) => grades.marks_whole_paper(exam, paper, grade.marks)
          and grades.follows_key(exam, grade.marks)
          and grades.adds_up(exam, grade)
        (none, none) => true
        else => false
      }
    }
}

pub fn State.released_grades(self, teacher: Teacher, exam: Str) -> Grades {
  claim succeeds == (@exams.row((teacher.course, exam)) is not none)
  claim if fails refusal { identical(refusal, error.not_found()) }
  claim if succeeds {
    every student: Text {
      identical(result.get(student), @released.row((teacher.course, exam, student))?.grade)
    }
  }

  if not @exams.has((teacher.course, exam)) { fail error.not_found() }
  rows = @released.all().under((teacher.course, exam)).to_list()
  pairs = rows.map(((key, row)) => (key.2, row.grade))
  prove every (student, grade) in pairs {
    identical(@released.row((teacher.course, exam, student))?.grade, some(grade))
  }

  Map.of_pairs(pairs)
}

// What releasing the exam's draft would change.
pub fn State.preview(self, teacher: Teacher, exam: Str) -> Preview {
  (stored, released) = (@exam(teacher, exam), @released_grades(teacher, exam))
  graded = grades.of_exam(stored, @papers(teacher, exam))
  Preview(stored.revision, before: released, after: graded, released)
}

// What a change to the exam would do to its draft grades.
pub fn State.trial<E>(self, teacher: Teacher, exam: Str, change: fn(edit Exam) fails E) -> Preview {
  (stored, papers) = (@exam(teacher, exam), @papers(teacher, exam))
  var proposed = copy stored
  change(edit proposed)
  (before, after) = (grades.of_exam(stored, papers), grades.of_exam(proposed, papers))
  Preview(revision: none, before, after, @released_grades(teacher, exam))
}

// Returns each release and the revision that it committed, oldest first.
pub fn State.history(self, teacher: Teacher, exam: Str) -> List<(Int, Release)> {
  claim succeeds == (@exams.row((teacher.course, exam)) is not none)
  claim if fails refusal { identical(refusal, error.not_found()) }
  claim if succeeds {
    every (revision, made) in result {
      identical(@releases.row((teacher.course, exam, revision)), some(made))
    }
  }

  if not @exams.has((teacher.course, exam)) { fail error.not_found() }
  @releases.all().under((teacher.course, exam)).map(row => (row.key().2, row.value()))
}

// Releases all of the draft's grades, or fails so that the change saves none of them. `previewed`
// is the revision that the head saw, and `approved` has to name just the students whose grades
// fall.
pub fn State.release(
  edit self,
  head: Head,
  draft: Draft,
  previewed: Int,
  approved: Set<Text>,
  now: Moment,
) -> Release {
  require draft.course == head.teacher.course
  claim if succeeds {
    (old @exams).row((draft.course, draft.exam))?.revision == some(previewed)
      and draft.revision == previewed
  }

  claim if succeeds {
    every student, grade in draft.grades {
      @released.row((draft.course, draft.exam, student))?.grade == some(grade)
        and every _, mark in grade.marks { mark.points is not none }
    }
  }

  claim if succeeds { draft.clash is none }

  // The exam is left with just the draft's grades, and other exams are left alone.
  claim touches_only_draft(old @released, @released, draft)
  claim if succeeds { has_just_draft(@released, draft) }
  claim if succeeds and is_even_handed(old @released) { is_even_handed(@released) }

  // The head approved everyone whose grade fell, and nobody else.
  claim if succeeds { (old self).approves_exactly(approved, draft) }

  // A release that meets those conditions is made, unless it would change no grade.
  claim if succeeds { changes_a_grade(old @released, draft) }
  claim if (old @exams).row((draft.course, draft.exam))?.revision == some(previewed)
      and draft.revision == previewed
      and (every _, grade in draft.grades { grades.is_fully_marked(grade) })
      and draft.clash is none
      and (old self).approves_exactly(approved, draft)
      and changes_a_grade(old @released, draft) {
    succeeds
  }

  Draft { course, exam, revision, .. } = draft
  if previewed != revision or @exam(head.teacher, exam).revision != revision {
    fail error.conflict("the exam has changed since that preview", code: "stale_preview")
  }

  if draft.grades.any((_, grade) => grade.waiting() > 0) {
    fail error.conflict("some answers still need a ruling", code: "rulings_needed")
  }

  if draft.clash is some(clash) { fail clash.refusal() }

  // A grade that was left behind could differ from an identical answer's. The draft comes from an
  // earlier read, so a proof can't tell that it still has everyone.
  if not @released.keys_in(:under((course, exam))).all(key => draft.grades.has(key.2)) {
    panic("a draft has every paper, and a paper with a released grade is never removed")
  }

  changes = replace_grades(edit @released, draft, approved)
  proof a_whole_draft_is_even_handed(old @released, @released, draft)
  if changes.is_empty() {
    fail error.conflict("no grade would change", code: "nothing_to_release")
  }

  // Otherwise a client could approve the whole class every time, without looking.
  lowered = Set.of(changes.filter(change => change.is_lower()).map(change => change.student))
  for student in approved {
    if not lowered.has(student) { fail approval_not_needed(student) }
  }

  release = Release { by: head.id, at: now, approved, changes }
  @releases.insert((course, exam, revision), release)
  _ = @revise_exam(head.teacher, exam, _ => {})
  release
}

// A release changes the grades that its preview listed, as it showed them, and no others. This is
// only here to be proved.
pub fn a_release_is_as_previewed(
  edit state: State,
  head: Head,
  exam: Str,
  approved: Set<Text>,
  now: Moment,
) -> ProofOnly<Bool> {
  claim if succeeds { result }

  shown = state.preview(head.teacher, exam)
  before = state.released_grades(head.teacher, exam)
  draft = state.draft(head.teacher, exam)
  revision = shown.revision else return proof_only(false)
  _ = state.release(head, draft, revision, approved, now)
  after = state.released_grades(head.teacher, exam)
  proof previews.equal_grades_have_the_same_changes(shown.changes, before, draft.grades, after)
  prove shown.waiting == 0
  prove every student: Text {
    approved.has(student) == previews.falls(student, before, draft.grades)
  }

  proof_only(
    previews.lists_the_changes(shown.changes, before, after)
      and shown.waiting == 0
      and every student: Text { approved.has(student) == shown.needs_approval.has(student) }
  )
}

// Among an exam's released grades, identical answers to a question have identical points.
spec fn is_even_handed(released: GradeTable) -> Bool {
  opaque

  every a: (Text, Text, Text) {
    every b: (Text, Text, Text) {
      if a.0 == b.0
          and a.1 == b.1
          and released.row(a) is some(first)
          and released.row(b) is some(second) {
        grades.agree(first.grade, second.grade)
      }
    }
  }
}

// `State.rules` has the proof that every change keeps this true.
pub proof fn a_new_state_is_even_handed() { claim is_even_handed(State {}.released) }

proof fn a_whole_draft_is_even_handed(before: GradeTable, after: GradeTable, draft: Draft) {
  require touches_only_draft(before, after, draft) and has_just_draft(after, draft)
  claim if is_even_handed(before) { is_even_handed(after) }

  prove every a: Text {
    every b: Text {
      if after.row((draft.course, draft.exam, a)) is some(first)
          and after.row((draft.course, draft.exam, b)) is some(second) {
        grades.agree(first.grade, second.grade)
      }
    }
  }
}

spec fn has_just_draft(released: GradeTable, draft: Draft) -> Bool {
  every student: Text {
    released.row((draft.course, draft.exam, student))?.grade == draft.grades.get(student)
  }
}

spec fn State.approves_exactly(self, approved: Set<Text>, draft: Draft) -> Bool {
  every student: Text { approved.has(student) == lowers(@released, draft, student) }
}

spec fn lowers(released: GradeTable, draft: Draft, student: Text) -> Bool {
  released.row((draft.course, draft.exam, student)) is some(was)
    and draft.grades.get(student) is some(now)
    and grades.is_worse(now.score, was.grade.score)
}

spec fn touches_only_draft(before: GradeTable, after: GradeTable, draft: Draft) -> Bool {
  every key: (Text, Text, Text) {
    identical(after.row(key), before.row(key))
      or (key.0 == draft.course and key.1 == draft.exam and draft.grades.has(key.2))
  }
}

spec fn changes_a_grade(released: GradeTable, draft: Draft) -> Bool {
  any student, grade in draft.grades {
    released.row((draft.course, draft.exam, student))?.grade != some(grade)
  }
}

fn replace_grades(
  edit released: GradeTable,
  draft: Draft,
  approved: Set<Text>,
) -> List<ScoreChange> {
  claim only_lowers_approved(old released, released, draft, approved)
  claim touches_only_draft(old released, released, draft)
  claim if succeeds {
    every student, grade in draft.grades {
      released.row((draft.course, draft.exam, student))?.grade == some(grade)
    }
  }

  claim succeeds == every student: Text {
    if lowers(old released, draft, student) { approved.has(student) }
  }

  claim if succeeds {
    result.is_empty() == not changes_a_grade(old released, draft)
  }

  claim if succeeds {
    every student: Text {
      lowers(old released, draft, student)
        == any change in result { change.student == student and change.is_lower() }
    }
  }

  standing = copy released
  var changes = List<ScoreChange>()
  for student, grade in draft.grades {
    key = (draft.course, draft.exam, student)
    earlier = standing.get(key)?.grade
    if earlier == some(grade) { continue }

    change = ScoreChange { student, before: earlier?.score, after: grade.score }
    if change.is_lower() and not approved.has(student) { fail approval_needed(student) }
    changes.push(change)
    released.put(key, ReleasedGrade { grade, revision: draft.revision })
  }

  changes
}

// Each row is as it was, or else is one of the draft's exam, which is approved if it's lower.
spec fn only_lowers_approved(
  before: GradeTable,
  after: GradeTable,
  draft: Draft,
  approved: Set<Text>,
) -> Bool {
  every key: (Text, Text, Text) {
    identical(after.row(key), before.row(key))
      or (key.0 == draft.course
        and key.1 == draft.exam
        and after.row(key) is some(row)
        and row.revision == draft.revision
        and (approved.has(key.2)
          or not (before.row(key) is some(was) and row.grade.score.is_lower_than(was.grade.score))))
  }
}

fn approval_needed(student: Str) -> error.Error {
  refusal = error.conflict("would get a lower grade, which needs approval", code: "approval_needed")
  error.with_field(refusal, student)
}

fn approval_not_needed(student: Str) -> error.Error {
  error.with_field(
    error.conflict("wouldn't get a lower grade", code: "approval_not_needed"),
    student,
  )
}
