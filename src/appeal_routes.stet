// The routes that settle and list appeals.
import error
import json { Json }
import server/http { Request, Response }
import server/verbs { Verbs }
import ./appeal_accents { AppealVariant }
import ./access { Insider, Teacher }
import ./exam_routes { Saved }
import ./exams { Exam, Label }
import ./marking
import ./questions { Points }
import ./response_routes { uploads }
import ./ruling_routes { marks_whole_exam }
import ./state { State }

pub fn add_routes(edit router: http.Router<Text>) {
  // Comparing one answer with a long key can take a second or two, and a whole class may have
  // written that answer with other accents.
  router.with(http.Options { ..marks_whole_exam, cpu: uploads.cpu }, group => {
    group.write("POST /courses/:course/exams/:exam/appeals", settle)
  })

  router.with(marks_whole_exam, group => {
    group.read("GET /courses/:course/exams/:exam/appeals", list)
  })
}

// `points` has to be sent, and is null to withdraw the appeal.
data NewAppeal is Json { student: Label, question: Label, points: Points?? }

data AppealView { student: Text, question: Label, answer: Text, points: Points }
data AppealList is Json { appeals: List<AppealView> }

fn settle(caller: Insider, request: Request, exam: Str, new: NewAppeal) -> Response {
  points = error.check_field("points", new.points, "is needed")

  // Marking can take too long to hold up other writers, so it's only done again if the exam
  // changes.
  seen = access.read(request, caller, (state, teacher) => new.variants(state, teacher, exam))
  access.write(request, caller, (state, _, teacher) => {
    answer = state.paper(teacher, exam, new.student).answer_to(new.question)
    is_current = seen.revision == state.exam(teacher, exam).revision
    variants = if is_current { copy seen } else { new.variants(state, teacher, exam) }
    revision = state.revise_exam(teacher, exam, stored => {
      stored.settle(new.question, new.student, answer, points, variants.marked)
    })

    http.json_of(200, Saved { id: exam, revision })
  })
}

data Variants { revision: Int, marked: List<AppealVariant> = [] }

// The answers that the appeal has to be weighed against. An unknown question or student is left for
// the write to refuse, since a repeated request has to get its first reply.
fn NewAppeal.variants(self, state: State, teacher: Teacher, exam: Str) -> Variants {
  stored = state.exam(teacher, exam)
  question = stored.questions.get(@question) else return Variants { revision: stored.revision }
  if not question.tests_accents or @points is some(none) {
    return Variants { revision: stored.revision }
  }

  written =
    state.papers(teacher, exam).map(((student, paper)) => (student, paper.answer_to(@question)))
  own = written.filter(((student, _)) => student == @student).map(((_, answer)) => answer)
  Variants {
    revision: stored.revision,
    marked: appeal_accents.mark_variants(stored, question, written, of: own),
  }
}

fn list(caller: Insider, request: Request, exam: Str) -> AppealList {
  access.read(request, caller, (state, teacher) => {
    AppealList { appeals: in_force(state.exam(teacher, exam)) }
  })
}

// Each has the points that its answer earns, which a later appeal for an identical one may have
// set.
fn in_force(exam: Exam) -> List<AppealView> {
  var views = List<AppealView>()
  for id, question in exam.questions {
    answers = question.appeals.map(appeal => appeal.answer)
    verdicts = marking.mark_answers(question, exam.scheme, exam.language, answers)
    for appeal in question.appeals.sorted_by(appeal => appeal.student) {
      verdict = verdicts.get(appeal.answer) else panic("each answer has a verdict")
      comparison = verdict.comparison else continue  // A new key accepts the answer.
      if question.frees_an_accent(appeal, comparison.group) { continue }
      points = verdict.points else panic("an answer with an appeal in force doesn't wait")
      views.push(AppealView {
        student: appeal.student,
        question: id,
        answer: appeal.answer,
        points,
      })
    }
  }

  views
}
