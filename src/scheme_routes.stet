// The routes that show, try out and replace an exam's marking scheme.
import error
import json { Json }
import server/http { Request, Response }
import server/verbs { Verbs }
import ./access { Insider }
import ./exams { Exam }
import ./previews { Preview }
import ./routes { large_write_cpu, marks_whole_exam, Saved }
import ./schemes { Deductions, Scheme }

pub fn add_routes(edit router: http.Router<Text>) {
  router.read("GET /courses/:course/exams/:exam/scheme", show)

  // A scheme is checked against every ruling, so it gets as long as an upload of those.
  router.with(http.Options { cpu: large_write_cpu }, group => {
    group.write("PUT /courses/:course/exams/:exam/scheme", save)
  })

  router.with(marks_whole_exam, group => {
    group.read("POST /courses/:course/exams/:exam/scheme/preview", try_out)
  })
}

// `deductions` has no default, so that nobody removes a scheme by leaving it out.
data SchemeBody is Json { deductions: Deductions }

fn show(caller: Insider, request: Request, exam: Str) -> SchemeBody {
  access.read(request, caller, (state, teacher) => {
    SchemeBody { deductions: state.exam(teacher, exam).scheme.deductions }
  })
}

fn try_out(caller: Insider, request: Request, exam: Str, new: SchemeBody) -> Preview {
  access.read(request, caller, (state, teacher) => {
    state.trial(teacher, exam, proposed => new.apply_to(edit proposed))
  })
}

fn save(caller: Insider, request: Request, exam: Str, new: SchemeBody) -> Response {
  access.write(request, caller, (state, _, teacher) => {
    revision = state.revise_exam(teacher, exam, stored => new.apply_to(edit stored))
    http.json_of(200, Saved { id: exam, revision })
  })
}

fn SchemeBody.apply_to(self, edit exam: Exam) {
  scheme = Scheme(@deductions) catch schemes.FreeAccents {} {
    refusal = error.conflict("has to be above 0", code: "accent_ignored")
    fail error.with_field(refusal, "deductions.tested_accents")
  }

  exam.replace_scheme(scheme)
}
