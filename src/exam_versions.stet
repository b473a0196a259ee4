// How an exam is saved, and how one that an earlier build saved is upgraded, newest version first.
part of exams

// A change to how answers are grouped can alter a preview too, so it needs a new version. Otherwise
// a head could preview under the old program, and release other grades under the new one.
pub Exam is store.Row {
  version = 7

  fn upgrade(take old: ExamV6) -> Exam {
    ExamV6 { title, language, pass_percent, questions, revision, scheme } = take old
    Exam { title, language, pass_percent, questions, revision: revision +% 1, scheme }
  }
}

data ExamV6 {
  title: Title,
  language: Language,
  pass_percent: Percent,
  questions: Map<Label, Question>,
  revision: Int = 1,
  scheme: Scheme = Scheme.empty(),
}

pub ExamV6 is store.Row {
  version = 6

  fn upgrade(take old: ExamV5) -> ExamV6 {
    var exam = ExamV6 {
      title: old.title,
      language: old.language,
      pass_percent: old.pass_percent,
      questions: old.questions,
      revision: old.revision +% 1,
      scheme: old.scheme,
    }

    for _, edit question in exam.questions { question.read_key_again(old.language) }
    exam
  }
}

data ExamV5 {
  title: Title,
  language: Language,
  pass_percent: Percent,
  questions: Map<Label, Question>,
  revision: Int = 1,
  scheme: Scheme = Scheme.empty(),
}

pub ExamV5 is store.Row {
  version = 5

  fn upgrade(take old: ExamV4) -> ExamV5 {
    ExamV4 { title, language, pass_percent, questions, revision } = take old
    ExamV5 { title, language, pass_percent, questions, revision: revision +% 1 }
  }
}

data ExamV4 {
  title: Title,
  language: Language,
  pass_percent: Percent,
  questions: Map<Label, Question>,
  revision: Int = 1,
}

pub ExamV4 is store.Row {
  version = 4

  fn upgrade(take old: ExamV3) -> ExamV4 {
    var exam = ExamV4 {
      title: old.title,
      language: old.language,
      pass_percent: old.pass_percent,
      questions: old.questions,
      revision: old.revision +% 1,  // It only has to differ, and none is near the last Int.
    }

    for _, edit question in exam.questions { question.tidy_accepted() }
    exam
  }
}

data ExamV3 {
  title: Title,
  language: Language,
  pass_percent: Percent,
  questions: Map<Label, Question>,
  revision: Int = 1,
}

// The next upgrade tidies the accepted answers.
pub ExamV3 is store.Row {
  version = 3

  fn upgrade(take old: ExamV2) -> ExamV3 {
    ExamV2 { title, language, pass_percent, questions, revision } = take old
    ExamV3 { title, language, pass_percent, questions, revision: revision +% 1 }
  }
}

data ExamV2 {
  title: Title,
  language: Language,
  pass_percent: Percent,
  questions: Map<Label, Question>,
  revision: Int = 1,
}

pub ExamV2 is store.Row {
  version = 2

  fn upgrade(take old: ExamV1) -> ExamV2 {
    ExamV1 { title, language, pass_percent, questions, revision } = take old
    ExamV2 { title, language, pass_percent, questions, revision: revision + 1 }
  }
}

// Revisions count up from 1, so none that was saved is the last Int.
data ExamV1 {
  title: Title,
  language: Language,
  pass_percent: Percent,
  questions: Map<Label, Question>,
  revision: Int = 1,
} where revision < Int.max_value()

pub ExamV1 is store.Row
