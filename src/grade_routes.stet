// The routes that preview, release and show grades.
import json { Json }
import server/http { Created, Reply, Request, Response }
import server/members { Members }
import server/verbs { Verbs }
import ./access { Insider }
import ./courses
import ./exams { Label }
import ./grades { Mark, Score }
import ./previews { Preview }
import ./routes { large_write_cpu, marks_whole_exam }
import ./state { database, Release, ScoreChange }

pub fn add_routes(edit router: http.Router<Text>) {
  router.read("GET /courses/:course/exams/:exam/grades", list_grades)
  router.read("GET /courses/:course/exams/:exam/releases", list_releases)
  router.with(http.Options { ..marks_whole_exam, max_body: 1 << 20 }, group => {
    group.read("GET /courses/:course/exams/:exam/preview", preview)

    // Once marking has taken 10 s, this is all the time that's left for saving the grades.
    group.with(http.Options { cpu: large_write_cpu }, saving => {
      saving.write("POST /courses/:course/exams/:exam/releases", release)
    })
  })
}

data NewRelease is Json { revision: Int, approve_lower: List<Label> = [] }

data ReleaseView is Json {
  revision: Int,
  by: Text,
  at: Moment,
  approved_lower: List<Text>,
  changes: List<ScoreChange>,
}

data ReleaseList is Json { releases: List<ReleaseView> }
data GradeView { student: Text, score: Score, marks: Map<Label, Mark> }
data GradeList is Json { grades: List<GradeView> }

fn preview(caller: Insider, request: Request, exam: Str) -> Preview {
  access.read(request, caller, (state, teacher) => state.preview(teacher, exam))
}

fn release(caller: Insider, request: Request, exam: Str, new: NewRelease) -> Response {
  draft = access.read(request, caller, (state, teacher) => state.draft(teacher, exam))
  access.write(request, caller, (state, tx, teacher) => {
    head = access.head(state, tx, teacher.course)
    made = state.release(head, draft, new.revision, Set.of(new.approve_lower), tx.now)
    Created(view(tx.members, draft.revision, made)).respond()
  })
}

fn list_grades(caller: Insider, request: Request, exam: Str) -> GradeList {
  access.read(request, caller, (state, teacher) => {
    released = state.released_grades(teacher, exam)
    GradeList {
      grades: released.map((student, grade) => GradeView {
        student,
        score: grade.score,
        marks: grade.marks,
      }),
    }
  })
}

fn list_releases(caller: Insider, request: Request, exam: Str) -> ReleaseList {
  history = access.read(request, caller, (state, teacher) => state.history(teacher, exam))
  people = database.members()
  ReleaseList { releases: history.map(((revision, made)) => view(people, revision, made)) }
}

fn view(people: Members, revision: Int, made: Release) -> ReleaseView {
  by = courses.member_name(people, made.by)
  ReleaseView {
    revision,
    by,
    at: made.at,
    approved_lower: made.approved.keys(),
    changes: made.changes,
  }
}
