// The routes that upload and show an exam's key.
import error
import json { Json }
import server/http { Created, Reply, Request, Response }
import server/verbs { Verbs }
import ./access { Insider }
import ./exams { Exam, Label, Percent, Title }
import ./languages { Language }
import ./questions { FullPoints, Question }
import ./routes { Saved }

pub fn add_routes(edit router: http.Router<Text>) {
  router.read("GET /courses/:course/exams", list)
  router.read("GET /courses/:course/exams/:exam", show)
  router.with(http.Options { max_body: 1 << 20, cpu: 2s }, group => {
    group.write("POST /courses/:course/exams", create)
    group.write("PUT /courses/:course/exams/:exam", replace_key)
  })
}

type Key = Text where 1 <= it.size <= 500

// `tests_accents` has no default, so that nobody turns the protection off by leaving it out.
data NewQuestion { id: Label, key: Key, points: FullPoints, tests_accents: Bool }
type NewQuestions = List<NewQuestion> where 1 <= it.size <= exams.max_questions

data NewExam is Json {
  title: Title,
  language: Language,
  pass_percent: Percent,
  questions: NewQuestions,
}

data QuestionView {
  id: Text,
  key: Text,
  points: FullPoints,
  tests_accents: Bool,
  accepted: List<Text>,
}

data ExamView is Json {
  id: Text,
  revision: Int,
  title: Text,
  language: Language,
  pass_percent: Percent,
  questions: List<QuestionView>,
}

data ExamSummary { id: Text, title: Text }
data ExamList is Json { exams: List<ExamSummary> }

fn list(caller: Insider, request: Request) -> ExamList {
  access.read(request, caller, (state, teacher) => {
    titles = state.exam_titles(teacher)
    ExamList { exams: titles.map(((id, title)) => ExamSummary { id, title }) }
  })
}

fn show(caller: Insider, request: Request, exam: Str) -> ExamView {
  access.read(request, caller, (state, teacher) => view(exam, state.exam(teacher, exam)))
}

fn create(caller: Insider, request: Request, new: NewExam) -> Response {
  exam = new.to_exam()
  access.write(request, caller, (state, tx, teacher) => {
    id = tx.new_id()
    state.add_exam(teacher, id, exam)
    Created(Saved { id, revision: exam.revision }).respond()
  })
}

fn replace_key(caller: Insider, request: Request, exam: Str, new: NewExam) -> Response {
  replacement = new.to_exam()
  access.write(request, caller, (state, _, teacher) => {
    revision = state.revise_exam(teacher, exam, stored => stored.replace_key(replacement))
    http.json_of(200, Saved { id: exam, revision })
  })
}

fn NewExam.to_exam(self) -> Exam {
  var by_id = Map<Label, Question>()
  for at, new in @questions {
    if by_id.has(new.id) {
      fail error.with_field(error.bad_request("is used twice"), "questions[{at}].id")
    }

    by_id[new.id] = Question(new.key, @language, new.points, new.tests_accents) catch e {
      fail error.with_field(error.bad_request("{e.message}"), "questions[{at}].key")
    }
  }

  Exam { title: @title, language: @language, pass_percent: @pass_percent, questions: by_id }
}

fn view(id: Str, exam: Exam) -> ExamView {
  Exam { title, language, pass_percent, revision, .. } = exam
  views = exam.questions.map((label, question) => {
    Question { key, points, tests_accents, accepted, .. } = question
    QuestionView { id: label, key, points, tests_accents, accepted }
  })

  ExamView { id, revision, title, language, pass_percent, questions: views }
}
