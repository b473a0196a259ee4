// Answers in which a word could be taken for its twin, as "tu" could for "tú" or "el" for "él".
import ./answers
import ./grouping { group }
import ./phrases { Phrase }

test "a word that the key has both with and without an accent may be either" {
  expect group("estas bien|estás bien", "estas bien hoy", :spanish, true) == "extra_words"
  expect group("[él] come [el] pan", "Come el pan", :spanish, true) == "capitals"
  expect group("[él] come el pan", "come el pan hoy", :spanish, true) == "extra_words"
}

test "a word isn't taken for a like one that was left out" {
  expect group("tú y tu hermano", "tu hermano", :spanish, true) == "missing_words"
  expect group("tú y tu hermano", "tu hermanos", :spanish, true) == "endings missing_words"
  expect group("él come el pan", "el pan", :spanish, true) == "articles missing_words"
  other = each("il téléphone à Marie", "elle a vu Paul", "nous avons téléphoné à Paul")
  expect group("il a parlé à Marie", other, :french, true) == "different_words"
  expect group("él habló y ella habla", "ella hablas", :spanish, true)
    == "word_order endings missing_words"
  expect group("él come|el niño come mucho pan", "el niño come", :spanish, true) == "extra_words"

  answer = each("où le chat ou le chien", "où le chat ou le")
  expect group("où est le chat ou le chien", answer, :french, true) == "missing_words"
}

test "where accents aren't tested either, a word isn't taken for a like one that was left out" {
  expect group("tú y tu hermano", "tu hermano", :spanish) == "missing_words"
  expect group("él come el pan", "el pan", :spanish) == "articles missing_words"
  expect group("à Paris", "il a été à Paris", :french) == "extra_words"
}

test "leaving words out doesn't hide an accent that may be on the wrong one of two like words" {
  answer = each("tú hermano", "tu y hermano", "tu y tu", "tu")
  expect group("tú y tu hermano", answer, :spanish, true) == "accents missing_words"
  expect group("hoy tú cantas con tu hermano", "hoy tú hermano", :spanish, true)
    == "accents missing_words"
  other = each("elle à vu Marie", "nous avons téléphoné a Paul")
  expect group("il a parlé à Marie", other, :french, true) == "accents different_words"
  expect group("où est le chat ou le chien", "où le chien", :french, true).starts_with("accents")
  expect group("está bien|esta", "bien esta", :spanish, true) == "accents word_order"
  expect group("il (mange|a mangé) une pomme", "pomme a il mange une", :french, true)
    == "accents word_order"
}

test "replacing a word's neighbors doesn't make it its twin, while it keeps its position" {
  key = "{each("él", "[él]", "(él|ella)", "(ella|él)")} comió el pan"
  rest = each("quiere pan hoy", "comióun pan hoy", "quiere mucho pan")
  expect group(key, "él {rest}", :spanish, true) == "different_words"
}

// Each has one of two like words, between neighbors that tell which.
table Clause | right: Str         | wrong: Str {
  you        | "hoy tú cantas"    | "hoy tu cantas"
  your       | "con tu hermano"   | "con tú hermano"
  he         | "pero él come"     | "pero el come"
  the        | "todo el pan"      | "todo él pan"
  spoke      | "ayer habló mucho" | "ayer hablo mucho"
  speaks     | "ahora habla poco" | "ahora hablé poco"
}

type ClauseFate = kept | cut_short | left_out | replaced | followed

test "whichever clauses are left out or replaced, just a wrong accent in the rest is found" (
  order: [u8; 6],
  fates: [ClauseFate; 6],
  mistake: Clause,
) {
  miswritten: Clause? = each(none, some(mistake))
  clauses = Clause.all.sorted_by(clause => order[Int(clause)])
  written = clauses.map(clause => {
    text = if miswritten == some(clause) { clause.wrong } else { clause.right }
    match fates[Int(clause)] {
      :cut_short => text.words().list()[1..].join(" ")
      :left_out if miswritten != some(clause) => ""
      :replaced if miswritten != some(clause) => "quizá"
      :followed => "{text} también"
      else => "{text}"
    }
  })

  (key, answer) = (clauses.map(clause => clause.right).join(" "), answers.tidy(written.join(" ")))
  if answer == key { return }
  expect group(key, answer, :spanish, true).starts_with("accents") == (miswritten is not none)
}

test "moving two words that differ by an accent doesn't hide that it's on the wrong one" {
  expect group("tú y tu hermano", "tú hermano y tu", :spanish, true) == "accents word_order"
  expect group("tú y tu hermano", "tú hermanos y tu", :spanish, true)
    == "accents word_order endings"
  expect group("él tiene el libro", "él libro tiene el", :spanish, true) == "accents word_order"

  key = "il a parlé à Marie hier"
  answer = each("hier il a parlé à Marie", "à Marie il a parlé hier")
  expect group(key, answer, :french, true) == "word_order"
}

test "two words that differ by an accent may trade places, with the phrases that they're in" {
  tested = each(true, false)
  expect group("tú y tu hermano", "tu hermano y tú", :spanish, tested) == "word_order"
  expect group("él vio el árbol", "vio él el árbol", :spanish, tested) == "word_order"
  expect group("[él] come el pan", "come él el pan", :spanish, tested) == "word_order"
  expect group("[él] come el pan", "come el el pan", :spanish, true) == "accents word_order"
  expect group("[él] come el pan", "el come pan", :spanish, true).starts_with("accents")

  key = "il a mangé à la cantine"
  expect group(key, "il à la cantine a mangé", :french, tested) == "word_order"
  expect group(key, "à la cantine il mangé", :french, tested) == "word_order missing_words"
  expect group("il a mangé [à midi]", "il à midi a mangé", :french, tested) == "word_order"
  expect group("il mange et a mangé", "a mangé et il manges", :french, tested)
    == "word_order endings"
}

test "an accent that's on the wrong one of two like words is found, however the parts are moved" (
  order: [u8; 4],
) {
  (key, plural) = ("hoy tú cantas con tu hermano", each("", "s"))
  parts = ["hoy", "tu cantas", "con", "tú hermano{plural}"]
  answer = [0, 1, 2, 3].sorted_by(at => order[at]).map(at => parts[at]).join(" ")
  expect group(key, answer, :spanish, true).starts_with("accents")
}

type ClauseShape = whole | without_first_word | without_last_word
type ClauseAt = Int where 0 <= it <= 5

fn ClauseShape.of(self, clause: Str) -> Text {
  words = clause.words().list()
  match self {
    :whole => clause
    :without_first_word => words[1..].join(" ")
    :without_last_word => words[..2].join(" ")
  }
}

test "wherever some clauses are moved, the answer has `accents` just if one is wrong" (
  order: [u8; 6],
  shapes: [ClauseShape; 6],
  cuts: [ClauseAt; 3],
  mistakes: List<Clause>,
  tests_accents: Bool,
) {
  // The clauses from `start` to `middle` trade places with those from there to `end`.
  [start, middle, end] = cuts.sorted() else panic("there are three")
  if start == middle { return }
  clauses = Clause.all.sorted_by(clause => order[Int(clause)])
  moved = [clauses[..start], clauses[middle..=end], clauses[start..middle], clauses[end + 1..]]

  // Where accents aren't tested, "hablé" for "habla" is just another ending.
  miswritten = mistakes.filter(it => tests_accents or it is not :speaks).first_items(each(0..3))
  key = clauses.map(clause => shapes[Int(clause)].of(clause.right)).join(" ")
  written = moved.flat_map(part => part.map(clause => {
    shapes[Int(clause)].of(if miswritten.has(clause) { clause.wrong } else { clause.right })
  }))

  kinds = group(key, written.join(" "), :spanish, tests_accents)
  if miswritten.is_empty() {
    expect kinds == "word_order"
  } else {
    expect kinds.starts_with("accents")
  }
}

test "an article is only taken for the key's word if that's missing, or it has that word's place" {
  tested = each(true, false)
  expect group("il travaille là", "il travaille la nuit là", :french, tested)
    == "articles extra_words"
  expect group("là", "la maison est là", :french, tested) == "articles extra_words"
  expect group("mets là table", "mets là la table", :french, tested) == "articles"
  expect not group("él trabaja", "el lunes trabaja él", :spanish, tested).contains("accents")

  swapped = each("él lunes el trabaja", "el trabaja él lunes")
  expect group("él trabaja", swapped, :spanish, tested).starts_with("accents")
  expect group("às oito", "as oito crianças chegam às oito", :portuguese, tested)
    == "articles extra_words"
  expect group("[él] come pan", "come el pan", :spanish, true).starts_with("accents")
}

test "an added article isn't taken for an alternative that the student didn't choose" {
  key = each("(él|ella) trabaja", "(ella|él) trabaja")
  added = each("ella trabaja el lunes", "el lunes ella trabaja")
  expect group(key, added, :spanish, true) == "articles extra_words"
  expect group(key, "trabaja el", :spanish, true) == "accents word_order"
  expect group(key, "el trabaja el lunes", :spanish, true) == "accents articles extra_words"
}

type Article = Int where 0 <= it <= 3

test "wherever articles are added, the answer has `accents` just if a word of the key lost its own" (
  order: [u8; 6],
  size: ClauseAt,
  added: List<(Article, u8)>,
  tests_accents: Bool,
) {
  all = ["là", "dû", "la", "il", "travaille", "ici"]
  key = [0, 1, 2, 3, 4, 5].sorted_by(at => order[at]).first_items(size + 1).map(at => all[at])
  (lost, noun) = (each("", "là", "dû"), each("", " nuit"))
  if added.is_empty() or not (lost == "" or key.has(lost)) { return }

  var words = key.map(word => if word == lost { Phrase(word, :french).bare } else { "{word}" })
  for (article, position) in added.first_items(2) {
    words.insert(Int(position) % (words.size + 1), "{["la", "du", "le", "une"][article]}{noun}")
  }

  // The key may also offer "là" or "dû" in place of a word that the student wrote.
  pattern = key.join(" ").replace("ici", each("ici", "(ici|là)", "(dû|ici)"))
  kinds = group(pattern, words.join(" "), :french, tests_accents)
  if lost == "" {
    expect kinds == if noun == "" { "articles" } else { "articles extra_words" }
  } else {
    expect kinds.starts_with("accents")
  }
}
