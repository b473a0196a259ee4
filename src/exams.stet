// An exam, as it's being marked.
import error
import server/store
import ./answers { tidy }
import ./differences { Group }
import ./languages { Language }
import ./questions { Hundredths, Points, Question, PointsError }
import ./schemes { Scheme }

part exam_versions

pub type Title = Text where 1 <= it.char_count() <= 200
pub type Percent = Hundredths where 0 <= it <= 100

// A question's or a student's id, which is safe in a path and in a spreadsheet.
pub type Label = Text
  where is_label(it),
    "must be 1 to 64 letters, digits or . _ - @, and begin with a letter or a digit"

fn is_label(text: Str) -> Bool {
  1 <= text.size <= 64
    and (text[0].is_letter() or text[0].is_digit())
    and text.bytes.all(c => c.is_letter() or c.is_digit() or c is '.' | '_' | '-' | '@')
}

pub const max_questions = 50
pub const max_students = 1_000

pub type Answer = Text where it.size <= 500, "can't be over 500 bytes"

// One student's answers by question, as they were written.
pub data Paper { answers: Map<Label, Answer> = Map() }

// Returns the answer tidied, which is blank if the student left the question out.
pub fn Paper.answer_to(self, question: Label) -> Text { tidy(@answers.get(question) else "") }

// `revision` goes up with every change that could alter a preview.
pub data Exam {
  title: Title,
  language: Language,
  pass_percent: Percent,
  questions: Map<Label, Question>,
  revision: Int = 1,
  scheme: Scheme = Scheme.empty(),
}

pub spec fn Exam.has_suitable_scheme(self) -> Bool {
  every _, question in @questions { @scheme.suits(question) }
}

pub fn Exam.has_rulings(self) -> Bool {
  @questions.any((_, question) => not question.rulings.is_empty())
}

pub fn Exam.replace_key(edit self, take new: Exam) {
  require not new.has_rulings()
  claim identical(@scheme, old @scheme)
  claim if (old self).has_suitable_scheme() { @has_suitable_scheme() }

  for id, edit question in new.questions {
    if @questions.get(id) is some(earlier) {
      question.inherit_decisions(earlier)
      proof schemes.the_key_makes_no_difference(@scheme, earlier, question)
    }

    prove if @has_suitable_scheme() { @scheme.suits(question) }
  }

  self = Exam { ..new, revision: @revision, scheme: @scheme }
}

// Makes or withdraws rulings on one question, as `Question.rule` does, if the scheme allows them.
pub fn Exam.rule(edit self, id: Label, changes: [(Group, Points?)]) {
  claim if fails { identical(self, old self) }
  claim if (old self).has_suitable_scheme() and questions.are_canonical(changes) {
    @has_suitable_scheme()
  }

  var question = copy @questions.get(id) else fail unknown_question(id)
  question.rule(changes) catch e { fail refusal_for(e, id) }
  if not @scheme.charges_for_accents(question) { fail accent_ignored(id) }
  @questions[id] = question
}

pub fn Exam.replace_scheme(edit self, scheme: Scheme) {
  claim identical(self, if fails { old self } else { Exam { ..old self, scheme } })
  claim if (old self).has_suitable_scheme() { @has_suitable_scheme() }

  for id, question in @questions {
    if not scheme.charges_for_accents(question) { fail accent_ignored(id) }
  }

  @scheme = scheme
}

pub fn refusal_for(reason: PointsError, id: Label) -> error.Error {
  match reason {
    :over_full_points => over_full_points(id)
    :accent_ignored => accent_ignored(id)
  }
}

fn over_full_points(id: Label) -> error.Error {
  error.with_field(error.conflict("is worth less than that", code: "over_full_points"), id)
}

pub fn accent_ignored(id: Label) -> error.Error {
  refusal =
    error.conflict("tests accents, so a wrong one has to cost points", code: "accent_ignored")
  error.with_field(refusal, id)
}

pub fn unknown_question(id: Label) -> error.Error {
  error.with_field(error.bad_request("isn't a question of this exam", code: "unknown_question"), id)
}

pub fn too_many_students() -> error.Error {
  error.conflict("an exam has at most {max_students} students", code: "too_many_students")
}
