// The routes that settle and list appeals.
import error
import json { Json }
import server/http { Request, Response }
import server/verbs { Verbs }
import ./access { Insider }
import ./appeals { AppealView, Decision, Hearing }
import ./exams { Label }
import ./questions { Points }
import ./routes { large_write_cpu, marks_whole_exam, Saved }

pub fn add_routes(edit router: http.Router<Text>) {
  // Comparing one answer with a long key can take a second or two, and a whole class may have
  // written that answer with other accents.
  router.with(http.Options { ..marks_whole_exam, cpu: large_write_cpu }, group => {
    group.write("POST /courses/:course/exams/:exam/appeals", settle)
  })

  router.with(marks_whole_exam, group => {
    group.read("GET /courses/:course/exams/:exam/appeals", list)
  })
}

// `points` has to be sent, and is null to withdraw the appeal.
data NewAppeal is Json { student: Label, question: Label, points: Points?? }

data AppealList is Json { appeals: List<AppealView> }

fn settle(caller: Insider, request: Request, exam: Str, new: NewAppeal) -> Response {
  points = error.check_field("points", new.points, "is needed")
  decision = Decision { student: new.student, question: new.question, points }
  hearing =
    access.read(request, caller, (state, teacher) => Hearing(state, teacher, exam, decision))
  access.write(request, caller, (state, _, teacher) => {
    revision = hearing.save(edit state, teacher)
    http.json_of(200, Saved { id: exam, revision })
  })
}

fn list(caller: Insider, request: Request, exam: Str) -> AppealList {
  access.read(request, caller, (state, teacher) => {
    AppealList { appeals: appeals.in_force(state.exam(teacher, exam)) }
  })
}
