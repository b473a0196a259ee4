// The kinds of difference, and which accepted answer is the nearest.
import ./answers
import ./grouping { group, key_of, KeyPart, sentence, Term, terms }
import ./keys

test "each kind of difference is recognized" {
  key = "l'élève mange une pomme verte"
  expect group(key, "l'eleve mange une pomme verte") == "accents"
  expect group(key, "L'Élève mange une pomme verte") == "capitals"
  expect group(key, "l'élève mange une pomme verte.") == "punctuation"
  expect group(key, "l élève mange une pomme-verte") == "punctuation"
  expect group(key, "un élève mange la pomme verte") == "articles"
  expect group(key, "élève mange pomme verte") == "articles"
  expect group(key, "l'élève mange une verte pomme") == "word_order"
  expect group(key, "l'élève mangent une pomme vert") == "endings"
  expect group(key, "l'élève mange une pome verte") == "spelling"
  expect group(key, "l'élève mange une pomme") == "missing_words"
  expect group(key, "l'élève mange vite une pomme verte") == "extra_words"
  expect group(key, "l'élève mange une poire verte") == "different_words"
}

test "an answer may have several kinds" {
  expect group("les élèves français", "Français eleve")
    == "accents capitals articles word_order endings"
}

test "two articles that trade places aren't a difference in word order" {
  expect group("le chat et la souris", "la chat et le souris") == "articles"
  expect group("le chat suit la souris", "la souris suit le chat") == "word_order"
}

test "wrong answers share one group" {
  answer = each("Le Chien!", "je ne sais pas", "?", "le", "la")
  expect group("le chat", answer) == "different_words"
}

expect group("la", "le") == "articles"
expect group("la", "chien") == "different_words"
expect group("don't go", "dont go", :english) == "punctuation"
expect group("der Hund", "den hund", :german) == "capitals articles"

type PieceAt = Int where 0 <= it <= 15

fn text_of(picks: [PieceAt]) -> Text {
  pieces = "le /l'/là /é/e/È/s/ /,/chat /\u{301}/ø/o/ς/σ/İ".split('/').list()
  answers.tidy(picks.map(pick => pieces[pick]).join(""))
}

test "every answer that isn't accepted has a group" (
  key: List<PieceAt>,
  answer: List<PieceAt>,
  tests_accents: Bool,
) {
  (expected, given) = (text_of([4] + key), text_of(answer))
  if expected != given { expect group(expected, given, :french, tests_accents) != "" }
}

test "an answer is compared with the nearest accepted one" {
  expect group("chat [noir]", "chat noire") == "endings"
  expect group("estas bien|está bien", "esta bien", :spanish) == "accents"
}

test "an optional word doesn't turn a near miss into a wrong answer" {
  key = "[yo] tengo veinte años"
  expect group(key, "yo tengo veinte años hoy", :spanish, true) == "extra_words"
  expect group(key, "tengo veinte años hoy", :spanish, true) == "extra_words"
  expect group(key, "tengo veinte anos hoy", :spanish, true) == "accents extra_words"
  expect group(key, "soy veinte años", :spanish, true) == "different_words"
  expect group(key, "tengo treinta años", :spanish, true) == "different_words"

  expect group("chat [noir]", "chat blanc", :french, true) == "extra_words"
  expect group("chat [noir]", "chat noire", :french, true) == "endings"
  expect group("chat [noir]", "chien noir", :french, true) == "different_words"
}

test "an alternative doesn't turn a near miss into a wrong answer" {
  key = "une forêt (sombre|verte)"
  expect group(key, "une vrete forêt", :french, true) == "word_order spelling"
  expect group(key, "une vert forêt", :french, true) == "word_order endings"
  expect group(key, "une forêt bleue", :french, true) == "different_words"
}

test "an answer is a near miss of a key if it's one of anything that the key accepts" (
  word: Term,
  parts: List<KeyPart>,
  words: List<Term>,
) {
  (key, answer) = (key_of(word, parts), sentence(words))
  accepted = keys.expand(key, :french)
  if accepted.has(answer) { return }

  near_misses = accepted.map(one => group(one, answer)).filter(kinds => kinds != "different_words")
  if near_misses.is_empty() {
    expect group(key, answer) == "different_words"
  } else {
    expect near_misses.has(group(key, answer))
  }
}

test "making an accented word optional is the same as dropping it, for whoever leaves it out" (
  before: List<Term>,
  word: Term,
  words: List<Term>,
) {
  (start, end) = (sentence(before), terms[word])
  answer = each(sentence(words), "{start} {sentence(words)}")
  if keys.expand("{start} {end}", :french).has(answers.tidy(answer)) { return }

  expect group("{start} [déjà] {end}", answer, :french, true)
    == group("{start} {end}", answer, :french, true)
}
