// The routes that upload, show and remove students' answers.
import error
import json { Json }
import server/http { Request, Response }
import server/verbs { Verbs }
import ./access { Insider }
import ./exams { Answer, Label, Paper }
import ./routes { Saved, uploads }
import ./spreadsheets

pub fn add_routes(edit router: http.Router<Text>) {
  router.read("GET /courses/:course/exams/:exam/responses/:student", show)
  router.write("DELETE /courses/:course/exams/:exam/responses/:student", remove)
  router.with(uploads, group => {
    group.write("POST /courses/:course/exams/:exam/responses", upload_json)
    group.write("POST /courses/:course/exams/:exam/responses.csv", upload_csv)
  })
}

data Answers is Json { student: Label, answers: Map<Label, Answer> }
data Upload is Json { responses: List<Answers> }

fn show(caller: Insider, request: Request, exam: Str, student: Label) -> Answers {
  access.read(request, caller, (state, teacher) => {
    paper = state.paper(teacher, exam, student)
    Answers { student, answers: paper.answers }
  })
}

fn remove(caller: Insider, request: Request, exam: Str, student: Label) -> Response {
  access.write(request, caller, (state, _, teacher) => {
    revision = state.remove_paper(teacher, exam, student)
    http.json_of(200, Saved { id: exam, revision })
  })
}

fn upload_json(caller: Insider, request: Request, exam: Str, upload: Upload) -> Response {
  rows = upload.responses.map(each => (each.student, Paper { answers: each.answers }))
  save(caller, request, exam, rows)
}

fn upload_csv(caller: Insider, request: Request, exam: Str, file: http.Body) -> Response {
  save(caller, request, exam, spreadsheets.read_papers(file.bytes))
}

fn save(caller: Insider, request: Request, exam: Str, rows: [(Label, Paper)]) -> Response {
  error.check(not rows.is_empty(), "there are no responses")
  if rows.size > exams.max_students { fail exams.too_many_students() }
  var papers = Map<Label, Paper>()
  for (student, paper) in rows {
    if papers.has(student) {
      fail error.with_field(error.bad_request("is listed twice", code: "repeated_student"), student)
    }

    papers[student] = paper
  }

  access.write(request, caller, (state, _, teacher) => {
    revision = state.add_papers(teacher, exam, papers)
    http.json_of(200, Saved { id: exam, revision })
  })
}
