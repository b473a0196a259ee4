// A wrong accent leaves an answer's other differences as they are.
import ./grouping { group, key_of, KeyPart, KeyWithTwin, sentence, Term }
import ./keys

test "an answer has the other differences that it would have with its accents put right" {
  for (language, key, right, wrong) in [
    (Language.spanish, "él trabaja|trabaja él", "trabaja él el lunes", "trabaja el el lunes"),
    (:spanish, "(él|ella) habla español", "él habla el español", "el habla el espanol"),
    (:spanish, "(está|estaba) en esta casa", "en esta casa", "en ésta casa"),
    (:spanish, "[él mismo] comió el pan", "el élmismo comió el pan", "el élmismo comio el pan"),
    (:spanish, "(Él|el) comió", "él comió", "él comio"),
    (:italian, "è (là|qui) e basta", "la è là e basta", "la e là e basta"),
    (:italian, "un'amica bella", "un'amica belle", "ùn'amica belle"),
    (:portuguese, "começam (às|pelas) três", "começam pelas as três", "comecam pelas as tres"),
  ] {
    expect group(key, wrong, language, true) == "accents {group(key, right, language, true)}"
  }
}

test "a wrong accent adds `accents` to an answer's group, and changes nothing else" (
  word: Term,
  parts: List<KeyPart>,
  words: List<Term>,
  position: u8,
) {
  (right, wrong) = each(("là", "la"), ("dû", "du"), ("déjà", "deja"), ("une", "uné"))
  part = each("{right}", "[{right}]", "[{right} cuit]", "(cru|{right})", "(cru|{right} bien cuit)")
  key = "{part} {key_of(word, parts)}"
  accepted = keys.expand(key, :french)

  // The answer's other words are any at all, or those of an accepted one.
  others = each(sentence(words), accepted[Int(position) % accepted.size].replace(right, ""))
  var template = others.words().list()
  template.insert(Int(position) % (template.size + 1), "_")
  (good, bad) = (template.join(" ").replace("_", right), template.join(" ").replace("_", wrong))
  expected = if accepted.has(good) { "" } else { group(key, good, :french, true) }

  // Beside the other alternative, "la" is an added article.
  if template.has("cru") and Language.french.is_article(wrong) { return }

  // Accepting more answers may not move one into `different_words` (rule 7), so that kind is
  // told from the answer as it was written.
  is_different = accepted.all(one => group(one, bad) == "different_words")
  if is_different != (expected == "different_words") { return }

  expect group(key, bad, :french, true) == "accents {expected}".trim()
}

type WordEdit =
  | add_twin(u8)
  | add_article(u8, which: u8)
  | swap_in_twin(u8)
  | add_word(u8)
  | leave_out(u8)
  | move(u8, to: u8)
  | add_ending(u8)

fn edited(drawn: KeyWithTwin, accepted: Str, edits: [WordEdit]) -> List<Text> {
  articles = drawn.language.articles.words().list()
  var words = accepted.words().map(word => "{word}")
  for change in edits {
    size = words.size
    match change {
      :add_twin(at) => words.insert(at % (size + 1), drawn.twin)
      :add_article(at, which) => words.insert(at % (size + 1), articles[which % articles.size])
      :swap_in_twin(at) => words[at % size] = drawn.twin
      :add_word(at) => words.insert(at % (size + 1), "zzz")
      :leave_out(at) => if size > 1 { _ = words.remove(at % size) }
      :move(at, to) => {
        moved = words.remove(at % size)
        words.insert(to % size, moved)
      }
      :add_ending(at) => {
        edit word = words[at % size]
        if word.char_count() > 3 and not word.ends_with("s") { word.add("s") }
      }
    }
  }

  words
}

test "whatever articles an answer has, a wrong accent in any of its words only adds `accents`" (
  drawn: KeyWithTwin,
  chosen: u8,
  edits: List<WordEdit>,
) {
  accepted = keys.expand(drawn.key, drawn.language)
  words = edited(drawn, accepted[chosen % accepted.size], edits.first_items(each(1..4)))
  expected = drawn.group(words.join(" "))
  if expected.starts_with("accents") { return }

  for at, word in words {
    if word == "zzz" or drawn.language.is_article(word) { continue }
    plain = phrases.without_accents(word)
    var wrong = copy words
    wrong[at] = if plain == word {
      unicode.nfc("{word[..1]}\u{302}{word[1..]}")
    } else {
      copy plain
    }

    kinds = drawn.group(wrong.join(" "))

    // An article may be right as it stands, and `different_words` is told from what was written.
    if plain == drawn.twin {
      if not kinds.starts_with("accents") { continue }
      if kinds.contains("different_words") != expected.contains("different_words") { continue }
    }

    expect (wrong, kinds) == (wrong, "accents {expected}".trim())
  }
}
