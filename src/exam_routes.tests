import server/scenarios
import ./scenes { log_in, new_course, quiz, with_server }

with scenarios

test "an instructor uploads a key, sees what it accepts, and replaces it" {
  with_server(() => {
    course = new_course("ann")
    exam = course.add_quiz()
    expect course.head.get("{course.path}/exams").text_at("exams.0.title") == "Quiz"
    expect course.head.get(exam).json_at("questions.0.accepted") == `["un élève","élève"]`

    expect course.instructor.put(exam, quiz.replace("[un] ", "")).int_at("revision") == 2
    expect course.head.get(exam).json_at("questions.0.accepted") == `["élève"]`
  })
}

fn accepted(language: Language, key: Key) -> List<Text> {
  question = NewQuestion { id: "q1", key, points: 2, tests_accents: true }
  exam = NewExam { title: "Quiz", language, pass_percent: 50, questions: [question] }.to_exam()
  exam.questions.values()[0].accepted
}

test "an optional word just after an opening mark or an elision is left out with its space" {
  expect accepted(:spanish, "¿[tú] hablas español?") == ["¿tú hablas español?", "¿hablas español?"]
  expect accepted(:spanish, "¡[muy] bien!") == ["¡muy bien!", "¡bien!"]
  expect accepted(:spanish, "¿[tú] [no] hablas?")
    == ["¿tú no hablas?", "¿tú hablas?", "¿no hablas?", "¿hablas?"]
  expect accepted(:french, each("l'[ancienne] école", "l\u{2019}[ancienne]\u{a0} école"))
    == ["l'ancienne école", "l'école"]
  expect accepted(:french, "(l'|cette )[[très] ancienne] école").has("l'école")
  expect accepted(:italian, "l'[antica] università") == ["l'antica università", "l'università"]
}

test "any other space after an opening mark or an apostrophe is kept" {
  expect accepted(:italian, "un po' [di] pane") == ["un po' di pane", "un po' pane"]
  expect accepted(:italian, "un po'[,] grazie") == ["un po', grazie", "un po' grazie"]
  expect accepted(:italian, "un po'[ di] pane") == ["un po' di pane", "un po' pane"]
  expect accepted(:english, "James'[s] book") == ["James's book", "James' book"]
  expect accepted(:spanish, "¿ [tú] hablas?") == ["¿ tú hablas?", "¿ hablas?"]
  expect accepted(:french, "l'\u{2063} école") == ["l' école"]
}

table Token | text: Str | is_optional: Bool | joins_next: Bool {
  word      | "vino"    | false             | false
  optional  | "muy"     | true              | false
  phrase    | "tú no"   | true              | false
  question  | "¿"       | false             | true
  cry       | "¡"       | false             | true
  elision   | "l'"      | false             | true
}

fn write(tokens: [Token], in_key: Bool) -> Text {
  written = tokens.map(token => {
    text = if in_key and token.is_optional { "[{token.text}]" } else { "{token.text}" }
    if token.joins_next { text } else { "{text} " }
  })

  "{written.join("")}fin"
}

test "a key accepts its sentence as it's written with any optional words left out, and no other" (
  drawn: List<Token>,
  language: Language,
) {
  elides = language is :french | :italian
  tokens = drawn.filter(token => elides or token is not :elision).first_items(6)
  var sentences: List<List<Token>> = [[]]
  for token in tokens {
    longer = sentences.map(sentence => sentence + [token])
    sentences = if token.is_optional { longer + sentences } else { longer }
  }

  expect Set.of(accepted(language, write(tokens, in_key: true)))
    == Set.of(sentences.map(sentence => write(sentence, in_key: false)))
}

test "a bad exam is refused, with the field that's at fault" {
  with_server(() => {
    course = new_course("ann")
    for (good, bad, field) in [
      ("[un] élève", "[un élève", "questions[0].key"),
      ("nous parlons", "[oui]", "questions[2].key"),
      (`"q2"`, `"q1"`, "questions[1].id"),
      (`"q2"`, `"q/2"`, "questions[1].id"),
      (`"points":1`, `"points":0`, "questions[2].points"),
      (`"points":1`, `"points":0.125`, "questions[2].points"),
      (`,"tests_accents":true`, "", "questions[0].tests_accents"),
      (":60", ":100.01", "pass_percent"),
      ("french", "klingon", "language"),
    ] {
      reply = course.instructor.post("{course.path}/exams", quiz.replace(good, bad))
      expect reply.status() == 400 and reply.text_at("field") == field
    }
  })
}

test "nobody outside a course finds its exams" {
  with_server(() => {
    (french, spanish) = (new_course("ann"), new_course("bo"))
    exam = french.add_quiz()
    for outsider in [spanish.head, log_in("office")] {
      expect outsider.get(exam).status() == 404 and outsider.put(exam, quiz).status() == 404
    }

    expect spanish.head.get(exam.replace(french.path, spanish.path)).status() == 404
  })
}
