// The stored data, and the rules that every change to it has to pass.
import error
import json { Json }
import server/saved_state { Tx }
import server/store
import ./appeal_accents { Clash }
import ./access { Head, Teacher }
import ./appeals
import ./exams { Exam, Label, max_students, Paper, Title, unknown_question }
import ./grades { Grade, Grades, Score }
import ./previews { Preview }

part releases

// `head` and `instructors` are members' ids.
pub data Course { name: Title, head: Text, instructors: List<Text> = [] }

pub data CourseIndexes { teacher: store.Index<Text> }

pub CourseIndexes is store.Indexes<Text, Course> {
  fn add_keys(edit self, _id: Text, course: Course) {
    @teacher.add(course.head)
    for instructor in course.instructors { @teacher.add(instructor) }
  }
}

// The private tables' keys begin with a course and an exam. Other modules reach them only through
// the methods below, each of which takes a check from access.stet.
pub type State {
  pub courses: store.Table<Text, Course, store.InMemory, CourseIndexes> = store.Table(),
  exams: store.Table<(Text, Text), Exam> = store.Table(),
  papers: store.Table<(Text, Text, Text), Paper> = store.Table(),     // by student
  released: GradeTable = store.Table(),                               // by student
  releases: store.Table<(Text, Text, Int), Release> = store.Table(),  // by the exam's revision
}

pub State is store.Tables

pub const database = saved_state.Database<State>.new()

pub const administrator_role = 1

pub fn State.is_head(self, member: Str, course: Str) -> Bool {
  @courses.get(course) is some(row) and row.head == member
}

pub fn State.teaches(self, member: Str, course: Str) -> Bool {
  @courses.get(course) is some(row) and (row.head == member or row.instructors.has(member))
}

const max_exams_in_a_course = 1_000

pub fn State.exam_titles(self, teacher: Teacher) -> List<(Text, Title)> {
  claim every (id, title) in result { @exams.row((teacher.course, id))?.title == some(title) }

  @exams.all().under(teacher.course).map(row => (row.key().1, row.value().title))
}

pub fn State.exam(self, teacher: Teacher, id: Str) -> Exam {
  claim if @exams.row((teacher.course, id)) is some(exam) {
    succeeds and identical(result, exam)
  } else {
    fails refusal and identical(refusal, error.not_found())
  }

  error.found(@exams.get((teacher.course, id)))
}

pub fn State.add_exam(edit self, teacher: Teacher, id: Str, take exam: Exam) {
  require not exam.has_rulings()

  if @exams.count_under(teacher.course) >= max_exams_in_a_course {
    fail error.conflict(
      "a course has at most {max_exams_in_a_course} exams",
      code: "too_many_exams",
    )
  }

  @exams.insert((teacher.course, id), exam)
}

// Returns the exam's new revision.
pub fn State.revise_exam<E>(
  edit self,
  teacher: Teacher,
  id: Str,
  change: fn(edit Exam) fails E,
) -> Int {
  var exam = @exam(teacher, id)
  revision = exam.revision + 1
  change(edit exam)
  exam.revision = revision
  @exams.put((teacher.course, id), exam)
  revision
}

pub fn State.paper(self, teacher: Teacher, exam: Str, student: Str) -> Paper {
  claim if @papers.row((teacher.course, exam, student)) is some(paper) {
    succeeds and identical(result, paper)
  } else {
    fails refusal and identical(refusal, error.not_found())
  }

  error.found(@papers.get((teacher.course, exam, student)))
}

// Returns each student's id and paper, in the order of the ids.
pub fn State.papers(self, teacher: Teacher, exam: Str) -> List<(Text, Paper)> {
  claim every (student, paper) in result {
    identical(@papers.row((teacher.course, exam, student)), some(paper))
  }

  claim every student: Text {
    if @papers.row((teacher.course, exam, student)) is not none {
      any (id, _) in result { id == student }
    }
  }

  @papers.all().under((teacher.course, exam)).to_list().map(((key, paper)) => (key.2, paper))
}

// Replaces the answers that are given and keeps the others, so that an exam can be uploaded a few
// questions at a time. Returns the exam's new revision.
pub fn State.add_papers(edit self, teacher: Teacher, exam: Str, papers: Map<Label, Paper>) -> Int {
  questions = Set.of(@exam(teacher, exam).questions.keys())
  for student, uploaded in papers {
    var paper = @papers.get((teacher.course, exam, student)) else Paper {}
    for question, answer in uploaded.answers {
      if not questions.has(question) { fail unknown_question(question) }
      paper.answers[question] = answer
    }

    @papers.put((teacher.course, exam, student), paper)
  }

  if @papers.count_under((teacher.course, exam)) > max_students { fail exams.too_many_students() }
  @revise_exam(teacher, exam, stored => appeals.end_replaced(edit stored, papers))
}

// Returns the exam's new revision.
pub fn State.remove_paper(edit self, teacher: Teacher, exam: Str, student: Str) -> Int {
  key: (Text, Text, Text) = (teacher.course, exam, student)
  if not @papers.has(key) { fail error.not_found() }
  if @released.has(key) {
    fail error.conflict("that student has a released grade", code: "grade_released")
  }

  @papers.remove(key)
  @revise_exam(teacher, exam, stored => appeals.end_all_of(edit stored, student))
}

// This is what scheme_accents.stet and scheme_promises.stet need of an exam, for their promises.
spec fn State.has_suitable_schemes(self) -> Bool {
  every key: (Text, Text) {
    if @exams.row(key) is some(exam) { exam.has_suitable_scheme() }
  }
}

pub proof fn a_new_state_has_suitable_schemes() { claim State {}.has_suitable_schemes() }

pub State is saved_state.Stored {
  keeps_members = true

  fn rules(before: State, after: State, edit tx: Tx) {
    // A new table won't compile until it's listed here.
    State { courses, exams, papers, released, releases } = after

    heads_are_appointed = courses.all_changes(before.courses, (_, was, now) => {
      was?.head == now?.head or tx.role >= administrator_role
    })

    kept_heads_are_appointed =
      tx.keeps_rule("only an administrator appoints a course's head", heads_are_appointed)
    proved require kept_heads_are_appointed

    heads_choose_instructors = courses.all_changes(before.courses, (id, was, now) => {
      was is none or was?.instructors == now?.instructors or before.is_head(tx.user_id, id)
    })

    kept_heads_choose_instructors =
      tx.keeps_rule("only a course's head chooses its instructors", heads_choose_instructors)
    proved require kept_heads_choose_instructors

    teachers_revise_exams = exams.all_changes(before.exams, ((course, _), was, now) => {
      before.teaches(tx.user_id, course)
        and now is some(exam)
        and (was is none or was is some(earlier) and exam.revision > earlier.revision)
    })

    kept_teachers_revise_exams = tx.keeps_rule(
      "each change to an exam is a new revision, by its teacher",
      teachers_revise_exams,
    )
    proved require kept_teachers_revise_exams

    answers_are_revisions = papers.all_changes(before.papers, ((course, id, _), _, _) => {
      exams.get((course, id))?.revision != before.exams.get((course, id))?.revision
    })

    kept_answers_are_revisions = tx.keeps_rule(
      "a change to the answers is a new revision of their exam",
      answers_are_revisions,
    )
    proved require kept_answers_are_revisions

    heads_release = releases.all_changes(before.releases, ((course, _, _), was, now) => {
      was is none and now?.by == some(tx.user_id) and before.is_head(tx.user_id, course)
    })

    kept_heads_release =
      tx.keeps_rule("only a head makes a release, and it's never changed", heads_release)
    proved require kept_heads_release

    // A preview compares with the released grades, so a release makes earlier previews stale too.
    releases_are_revisions = releases.all_changes(
      before.releases,
      ((course, id, revision), _, _) => {
        before.exams.get((course, id))?.revision == some(revision)
          and exams.get((course, id))?.revision != some(revision)
      },
    )

    kept_releases_are_revisions = tx.keeps_rule(
      "a release commits its exam's latest revision, and begins a new one",
      releases_are_revisions,
    )
    proved require kept_releases_are_revisions

    nothing_waits = released.all_changes(
      before.released,
      (_, _, now) => now is none or now?.grade.waiting() == some(0),
    )
    kept_nothing_waits =
      tx.keeps_rule("no grade is released while an answer waits for a ruling", nothing_waits)
    proved require kept_nothing_waits

    lowering_is_approved = released.all_changes(
      before.released,
      ((course, exam, student), was, now) => {
        row = now else return false
        release = releases.get((course, exam, row.revision)) else return false
        is_lower = was is some(earlier) and row.grade.score.is_lower_than(earlier.grade.score)
        not before.releases.has((course, exam, row.revision))
          and (not is_lower or release.approved.has(student))
      },
    )

    kept_lowering_is_approved = tx.keeps_rule(
      "a grade only changes in a new release, which approves it if it's lower",
      lowering_is_approved,
    )
    proved require kept_lowering_is_approved

    // A regrade marks every paper, so this keeps it from leaving a released grade behind.
    graded_papers_stay =
      papers.all_changes(before.papers, (key, _, now) => now is not none or not released.has(key))
    kept_graded_papers_stay =
      tx.keeps_rule("the answers behind a released grade are never removed", graded_papers_stay)
    proved require kept_graded_papers_stay

    if not tx.skips_proof {
      proved require if is_even_handed(before.released) { is_even_handed(released) }
      proved require if before.has_suitable_schemes() { after.has_suitable_schemes() }
    }
  }
}
