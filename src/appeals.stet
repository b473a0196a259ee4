// Settles, ends and lists an exam's appeals. Each question stores its own, and says which of them
// are in force. appeal_accents.stet has the rule on accents that they have to keep.
import error
import ./access { Teacher }
import ./answers { tidy }
import ./appeal_accents { AppealVariant }
import ./differences { Group }
import ./exams { Exam, Label, Paper, unknown_question }
import ./marking
import ./questions { Appeal, Points }
import ./schemes { Scheme }
import ./state { State }

part appeal_promises

// What a teacher decides about one student's answer. `points` is none to withdraw the appeal.
pub data Decision { student: Label, question: Label, points: Points? }

// A decision, and the answers that it has to be weighed against at one revision of its exam.
// Marking those can take too long to hold up other writers, so this is made in a read.
pub type Hearing { exam: Text, revision: Int, decision: Decision, variants: List<AppealVariant> }

// An unknown question or student is left for `save` to refuse, since a repeated request has to get
// its first reply.
pub fn Hearing.new(state: State, teacher: Teacher, exam: Str, decision: Decision) -> Hearing {
  (stored, id) = (state.exam(teacher, exam), decision.question)
  var variants = List<AppealVariant>()
  if decision.points is not none
      and stored.questions.get(id) is some(question)
      and question.tests_accents {
    written = state.papers(teacher, exam).map(((student, paper)) => (student, paper.answer_to(id)))
    own = written.filter(((student, _)) => student == decision.student).map(((_, answer)) => answer)
    variants = appeal_accents.mark_variants(stored, question, written, of: own)
  }

  Hearing { exam, revision: stored.revision, decision, variants }
}

// Carries the decision out, after hearing it again if the exam has changed. Returns the exam's new
// revision.
pub fn Hearing.save(self, edit state: State, teacher: Teacher) -> Int {
  Decision { student, question, points } = @decision
  answer = state.paper(teacher, @exam, student).answer_to(question)
  is_current = @revision == state.exam(teacher, @exam).revision
  current = if is_current { copy self } else { Hearing(state, teacher, @exam, @decision) }
  state.revise_exam(teacher, @exam, exam => match points {
    some(given) => current.settle(edit exam, answer, given)
    none => withdraw(edit exam, question, student)
  })
}

// `answer` is the student's, tidied.
fn Hearing.settle(self, edit exam: Exam, answer: Str, points: Points) {
  claim if fails { identical(exam, old exam) }
  claim if (old exam).has_suitable_scheme() { exam.has_suitable_scheme() }

  (id, student) = (@decision.question, @decision.student)
  var question = copy exam.questions.get(id) else fail unknown_question(id)
  verdict = marking.verdict_for(question, exam.scheme, exam.language, answer)
  comparison = verdict.comparison else fail nothing_to_appeal(id)

  before = AppealVariant(question, student, answer, verdict)
  after = AppealVariant { ..before, points, is_appealed: true }
  if points <= question.points and after.find_clash(id, @variants) is some(clash) {
    fail clash.refusal()
  }

  question.settle(Appeal { student, answer, points }, comparison.group) catch e {
    fail exams.refusal_for(e, id)
  }

  spec earlier = exam.questions.get(id) else question
  proof schemes.the_key_makes_no_difference(exam.scheme, earlier, question)
  exam.questions[id] = question
}

fn withdraw(edit exam: Exam, id: Label, student: Str) {
  claim if fails { identical(exam, old exam) }
  claim if (old exam).has_suitable_scheme() { exam.has_suitable_scheme() }

  edit question = exam.questions.get(id) else fail unknown_question(id)
  spec earlier = question
  question.withdraw_appeal(student)
  proof schemes.the_key_makes_no_difference(exam.scheme, earlier, question)
}

// An appeal is for one answer, so it ends if the upload gives its student a different one.
pub fn end_replaced(edit exam: Exam, uploaded: Map<Label, Paper>) {
  end_where(edit exam, (id, appeal) => {
    uploaded.get(appeal.student)?.answers.get(id) is some(answer) and tidy(answer) != appeal.answer
  })
}

pub fn end_all_of(edit exam: Exam, student: Str) {
  end_where(edit exam, (_, appeal) => appeal.student == student)
}

fn end_where(edit exam: Exam, is_over: fn(Label, Appeal) -> Bool) {
  claim if (old exam).has_suitable_scheme() { exam.has_suitable_scheme() }

  for id, edit question in exam.questions {
    spec earlier = question
    question.end_appeals(appeal => is_over(id, appeal))
    proof schemes.the_key_makes_no_difference(exam.scheme, earlier, question)
  }
}

// `points` are those that the answer earns, which a later appeal for an identical one may have set.
pub data AppealView { student: Text, question: Label, answer: Text, points: Points }

// Lists them by question, and then by student.
pub fn in_force(exam: Exam) -> List<AppealView> {
  var views = List<AppealView>()
  for id, question in exam.questions {
    appealed = question.appeals.map(appeal => appeal.answer)
    verdicts = marking.mark_answers(question, exam.scheme, exam.language, appealed)
    for appeal in question.appeals.sorted_by(appeal => appeal.student) {
      Appeal { student, answer, .. } = appeal
      verdict = verdicts.get(answer) else panic("each answer has a verdict")
      if not question.is_in_force(appeal, verdict.comparison?.group) { continue }
      points = verdict.points else panic("an answer with an appeal in force doesn't wait")
      views.push(AppealView { student, question: id, answer, points })
    }
  }

  views
}

fn nothing_to_appeal(id: Label) -> error.Error {
  refusal = error.conflict("has an answer that's blank or accepted", code: "nothing_to_appeal")
  error.with_field(refusal, id)
}
