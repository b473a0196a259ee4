// The routes that settle and list appeals.
import error
import json { Json }
import server/http { Request, Response }
import server/verbs { Verbs }
import ./access { Insider }
import ./exam_routes { Saved }
import ./exams { Exam, Label }
import ./marking
import ./questions { Points }
import ./response_routes { uploads }
import ./ruling_routes { marks_whole_exam }

pub fn add_routes(edit router: http.Router<Text>) {
  // Comparing one answer with a long key can take most of a second.
  router.with(http.Options { cpu: uploads.cpu }, group => {
    group.write("POST /courses/:course/exams/:exam/appeals", settle)
  })

  router.with(marks_whole_exam, group => {
    group.read("GET /courses/:course/exams/:exam/appeals", list)
  })
}

// `points` has to be sent, and is null to withdraw the appeal.
data NewAppeal is Json { student: Label, question: Label, points: Points?? }

data AppealView { student: Text, question: Label, answer: Text, points: Points }
data AppealList is Json { appeals: List<AppealView> }

fn settle(caller: Insider, request: Request, exam: Str, new: NewAppeal) -> Response {
  points = error.check_field("points", new.points, "is needed")
  access.write(request, caller, (state, _, teacher) => {
    answer = state.paper(teacher, exam, new.student).answer_to(new.question)
    revision = state.revise_exam(teacher, exam, stored => {
      stored.settle(new.question, new.student, answer, points)
    })

    http.json_of(200, Saved { id: exam, revision })
  })
}

fn list(caller: Insider, request: Request, exam: Str) -> AppealList {
  access.read(request, caller, (state, teacher) => {
    AppealList { appeals: in_force(state.exam(teacher, exam)) }
  })
}

// Each has the points that its answer earns, which a later appeal for an identical one may have
// set.
fn in_force(exam: Exam) -> List<AppealView> {
  var views = List<AppealView>()
  for id, question in exam.questions {
    answers = question.appeals.map(appeal => appeal.answer)
    verdicts = marking.mark_answers(question, exam.scheme, exam.language, answers)
    for appeal in question.appeals.sorted_by(appeal => appeal.student) {
      verdict = verdicts.get(appeal.answer) else panic("each answer has a verdict")
      comparison = verdict.comparison else continue  // A new key accepts the answer.
      points = question.appealed_points(appeal.answer, comparison.group) else continue
      views.push(AppealView {
        student: appeal.student,
        question: id,
        answer: appeal.answer,
        points,
      })
    }
  }

  views
}
