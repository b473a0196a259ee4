// The routes that show an exam's groups and rule on them.
import error
import json { Json }
import server/http { Request, Response }
import server/verbs { Verbs }
import ./access { Insider }
import ./differences { Group, Kind }
import ./exams { Exam, Label }
import ./groups { QuestionGroups }
import ./previews { Preview }
import ./questions { Points }
import ./routes { marks_whole_exam, max_upload_bytes, Saved, uploads }

pub fn add_routes(edit router: http.Router<Text>) {
  router.with(uploads, group => group.write("POST /courses/:course/exams/:exam/rulings", rule))
  router.with(http.Options { ..marks_whole_exam, max_body: max_upload_bytes }, group => {
    group.read("GET /courses/:course/exams/:exam/groups", show_groups)
    group.read("POST /courses/:course/exams/:exam/rulings/preview", try_out)
  })
}

data ExamGroups is Json { revision: Int, questions: List<QuestionGroups> }

// `points` has to be sent, and is null to withdraw a ruling.
data NewRuling { question: Label, differences: List<Kind>, points: Points?? }
data NewRulings is Json { rulings: List<NewRuling> }

fn show_groups(caller: Insider, request: Request, exam: Str) -> ExamGroups {
  access.read(request, caller, (state, teacher) => {
    stored = state.exam(teacher, exam)
    ExamGroups {
      revision: stored.revision,
      questions: groups.of_exam(stored, state.papers(teacher, exam)),
    }
  })
}

// Shows what these rulings would do to the draft grades, without saving them.
fn try_out(caller: Insider, request: Request, exam: Str, new: NewRulings) -> Preview {
  access.read(request, caller, (state, teacher) => {
    state.trial(teacher, exam, proposed => new.apply_to(edit proposed))
  })
}

fn rule(caller: Insider, request: Request, exam: Str, new: NewRulings) -> Response {
  access.write(request, caller, (state, _, teacher) => {
    revision = state.revise_exam(teacher, exam, stored => new.apply_to(edit stored))
    http.json_of(200, Saved { id: exam, revision })
  })
}

fn NewRulings.apply_to(self, edit exam: Exam) {
  claim if (old exam).has_suitable_scheme() { exam.has_suitable_scheme() }

  error.check(not @rulings.is_empty(), "there are no rulings")
  var by_question = Map<Label, List<(Group, Points?)>>()
  for at, ruling in @rulings {
    invariant every _, listed in by_question { questions.are_canonical(listed) }

    group = error.check_field(
      "rulings[{at}].differences",
      differences.group_of(ruling.differences),
      "can't be empty",
    )
    points = error.check_field("rulings[{at}].points", ruling.points, "is needed")
    edit changes = by_question.get_or_insert(ruling.question, [])
    if changes.any(((earlier, _)) => earlier == group) {
      fail error.with_field(error.bad_request("repeats an earlier group"), "rulings[{at}]")
    }

    changes.push((group, points))
  }

  for id, changes in by_question { exam.rule(id, changes) }
}
