import unicode
import ./answers
import ./keys

fn group(key: Str, answer: Str, language: Language = :french, tests_accents: Bool = false) -> Text {
  accepted =
    (keys.expand(key, language) catch _ { panic("a bad key") }).map(text => Phrase(text, language))
  comparison = compare(Phrase(answers.tidy(answer), language), accepted, language, tests_accents)
  comparison.group.map(kind => kind.name).join(" ")
}

test "each kind of difference is recognized" {
  key = "l'élève mange une pomme verte"
  expect group(key, "l'eleve mange une pomme verte") == "accents"
  expect group(key, "L'Élève mange une pomme verte") == "capitals"
  expect group(key, "l'élève mange une pomme verte.") == "punctuation"
  expect group(key, "l élève mange une pomme-verte") == "punctuation"
  expect group(key, "un élève mange la pomme verte") == "articles"
  expect group(key, "élève mange pomme verte") == "articles"
  expect group(key, "l'élève mange une verte pomme") == "word_order"
  expect group(key, "l'élève mangent une pomme vert") == "endings"
  expect group(key, "l'élève mange une pome verte") == "spelling"
  expect group(key, "l'élève mange une pomme") == "missing_words"
  expect group(key, "l'élève mange vite une pomme verte") == "extra_words"
  expect group(key, "l'élève mange une poire verte") == "different_words"
}

test "an answer may have several kinds" {
  expect group("les élèves français", "Français eleve")
    == "accents capitals articles word_order endings"
}

test "two articles that trade places aren't a difference in word order" {
  expect group("le chat et la souris", "la chat et le souris") == "articles"
  expect group("le chat suit la souris", "la souris suit le chat") == "word_order"
}

test "wrong answers share one group" {
  answer = each("Le Chien!", "je ne sais pas", "?", "le", "la")
  expect group("le chat", answer) == "different_words"
}

expect group("la", "le") == "articles"
expect group("la", "chien") == "different_words"
expect group("don't go", "dont go", :english) == "punctuation"
expect group("der Hund", "den hund", :german) == "capitals articles"

test "an answer is compared with the nearest accepted one" {
  expect group("chat [noir]", "chat noire") == "endings"
  expect group("estas bien|está bien", "esta bien", :spanish) == "accents"
}

test "an optional word doesn't turn a near miss into a wrong answer" {
  key = "[yo] tengo veinte años"
  expect group(key, "yo tengo veinte años hoy", :spanish, true) == "extra_words"
  expect group(key, "tengo veinte años hoy", :spanish, true) == "extra_words"
  expect group(key, "tengo veinte anos hoy", :spanish, true) == "accents extra_words"
  expect group(key, "soy veinte años", :spanish, true) == "different_words"
  expect group(key, "tengo treinta años", :spanish, true) == "different_words"

  expect group("chat [noir]", "chat blanc", :french, true) == "extra_words"
  expect group("chat [noir]", "chat noire", :french, true) == "endings"
  expect group("chat [noir]", "chien noir", :french, true) == "different_words"
}

test "an alternative doesn't turn a near miss into a wrong answer" {
  key = "une forêt (sombre|verte)"
  expect group(key, "une vrete forêt", :french, true) == "word_order spelling"
  expect group(key, "une vert forêt", :french, true) == "word_order endings"
  expect group(key, "une forêt bleue", :french, true) == "different_words"
}

test "an optional word that's left out is no wrong accent" {
  expect group("[él] come pan", "come pan hoy", :spanish, true) == "extra_words"
  expect group("[él] come pan", "come mucho arroz", :spanish, true) == "different_words"
  expect group("un café [très sucré]", "un café bien chaud", :french, true) == "extra_words"
}

test "an optional word that's written needs its accents" {
  key = "un café [très sucré]"
  expect group(key, "un café tres chaud", :french, true) == "accents extra_words"
  expect group(key, "un café tres", :french, true) == "accents missing_words"
  expect group(key, "un café tres chaud", :french, false) == "extra_words"
  expect group("chat [forêt]", "chat foert", :french, true) == "accents spelling"
  expect group("[él mismo] come el pan", "él solo come el pan", :spanish, true) == "extra_words"
  expect group("[él mismo] come el pan", "el solo come el pan", :spanish, true)
    == "accents extra_words"
}

test "a wrong accent is found beside the same word with the right one" {
  expect group("élève", "élève ou eleve", :french, true) == "accents extra_words"
  expect group("il est très content", "il est très tres content", :french, true)
    == "accents extra_words"
  expect group("él come pan", "él come el pan", :spanish, true) == "articles"
}

test "a wrong accent is found in an optional word that has another slip too" {
  key = "un café [très sucré]"
  expect group(key, "un café sucres", :french, true) == "accents extra_words"
  expect group("il (mange|a mangé)", "il manges", :french, true) == "endings"
}

test "moving two words that differ by an accent doesn't hide that it's on the wrong one" {
  expect group("tú y tu hermano", "tú hermano y tu", :spanish, true) == "accents word_order"
  expect group("tú y tu hermano", "tú hermanos y tu", :spanish, true)
    == "accents word_order endings"
  expect group("él tiene el libro", "él libro tiene el", :spanish, true) == "accents word_order"

  key = "il a parlé à Marie hier"
  answer = each("hier il a parlé à Marie", "à Marie il a parlé hier")
  expect group(key, answer, :french, true) == "word_order"
}

test "two words that differ by an accent may trade places, with the phrases that they're in" {
  tested = each(true, false)
  expect group("tú y tu hermano", "tu hermano y tú", :spanish, tested) == "word_order"
  expect group("él vio el árbol", "vio él el árbol", :spanish, tested) == "word_order"
  expect group("[él] come el pan", "come él el pan", :spanish, tested) == "word_order"
  expect group("[él] come el pan", "come el el pan", :spanish, true) == "accents word_order"
  expect group("[él] come el pan", "el come pan", :spanish, true).starts_with("accents")

  key = "il a mangé à la cantine"
  expect group(key, "il à la cantine a mangé", :french, tested) == "word_order"
  expect group(key, "à la cantine il mangé", :french, tested) == "word_order missing_words"
  expect group("il a mangé [à midi]", "il à midi a mangé", :french, tested) == "word_order"
  expect group("il mange et a mangé", "a mangé et il manges", :french, tested)
    == "word_order endings"
}

test "an article is only taken for the key's word if that's missing, or it has that word's place" {
  tested = each(true, false)
  expect group("il travaille là", "il travaille la nuit là", :french, tested)
    == "articles extra_words"
  expect group("là", "la maison est là", :french, tested) == "articles extra_words"
  expect group("mets là table", "mets là la table", :french, tested) == "articles"
  expect not group("él trabaja", "el lunes trabaja él", :spanish, tested).contains("accents")

  swapped = each("él lunes el trabaja", "el trabaja él lunes")
  expect group("él trabaja", swapped, :spanish, tested).starts_with("accents")
  expect group("às oito", "as oito crianças chegam às oito", :portuguese, tested)
    == "articles extra_words"
  expect group("[él] come pan", "come el pan", :spanish, true).starts_with("accents")
}

test "an added article isn't taken for an alternative that the student didn't choose" {
  key = each("(él|ella) trabaja", "(ella|él) trabaja")
  added = each("ella trabaja el lunes", "el lunes ella trabaja")
  expect group(key, added, :spanish, true) == "articles extra_words"
  expect group(key, "trabaja el", :spanish, true) == "accents word_order"
  expect group(key, "el trabaja el lunes", :spanish, true) == "accents articles extra_words"
}

test "an answer has the other differences that it would have with its accents put right" {
  for (language, key, right, wrong) in [
    (Language.spanish, "él trabaja|trabaja él", "trabaja él el lunes", "trabaja el el lunes"),
    (:spanish, "(él|ella) habla español", "él habla el español", "el habla el espanol"),
    (:spanish, "(está|estaba) en esta casa", "en esta casa", "en ésta casa"),
    (:spanish, "[él mismo] comió el pan", "el élmismo comió el pan", "el élmismo comio el pan"),
    (:spanish, "(Él|el) comió", "él comió", "él comio"),
    (:italian, "è (là|qui) e basta", "la è là e basta", "la e là e basta"),
    (:italian, "un'amica bella", "un'amica belle", "ùn'amica belle"),
    (:portuguese, "começam (às|pelas) três", "começam pelas as três", "comecam pelas as tres"),
  ] {
    expect group(key, wrong, language, true) == "accents {group(key, right, language, true)}"
  }
}

test "a word that the key has both with and without an accent may be either" {
  expect group("estas bien|estás bien", "estas bien hoy", :spanish, true) == "extra_words"
  expect group("[él] come [el] pan", "Come el pan", :spanish, true) == "capitals"
  expect group("[él] come el pan", "come el pan hoy", :spanish, true) == "extra_words"
}

test "a ligature that's typed as two letters is a misspelling, however short the word" {
  expect group("ma sœur", "ma soeur", :french, true) == "spelling"
  expect group("un œuf", "un oeuf", :french, true) == "spelling"
  expect group("un oeil", "un œil", :french, true) == "spelling"
  expect group("ex æquo", "ex aequo", :french, true) == "spelling"
  expect group("der Fuß", "der Fuss", :german, true) == "spelling"
  expect group("sehr süß", "sehr süss", :german, true) == "spelling"
  expect group("Fußstraße", "Fussstrasse", :german, true) == "spelling"
  expect group("groß", "gross", :other, true) == "spelling"
  expect group("œuf neuf", "neuf oeuf", :french, true) == "word_order spelling"
  expect group("un œuf", "un neuf", :french, true) == "different_words"
  expect group("un œuf", "un oeufs", :french, true) == "different_words"
}

test "wrong accents and capitals are found in a word with a ligature" {
  expect group("sehr süß", "sehr suss", :german, each(false, true)) == "accents spelling"
  expect group("Maßgröße", "Massgrosse", :german) == "accents spelling"
  expect group("un œuf", "un oéuf") == "accents spelling"
  expect group("Tee [süß und heiß]", "Tee suss", :german, true) == "accents extra_words"
  expect group("Tee [heiß und kalt]", "Tee heiss", :german, true) == "extra_words"

  expect group("œuf", each("Oeuf", "oEuf", "OEUF")) == "capitals spelling"
  expect group("Œuf", "oeuf") == "capitals spelling"
  expect group("Œuf", each("Oeuf", "OEuf")) == "spelling"
  expect group("OEUF", "ŒUF") == "spelling"
  expect group("Fuß", "FUSS", :german) == "capitals spelling"
}

test "on a question that tests accents, no other difference hides a wrong one" {
  expect group("élève", "eleves", tests_accents: true) == "accents endings"
  expect group("élève", "élèves", tests_accents: true) == "endings"
  expect group("élève", "èlèvés", tests_accents: true) == "accents endings"
  expect group("élève", "èléves", tests_accents: true) == "accents endings"
  expect group("cet été", "mon été", tests_accents: true) == "different_words"
  expect group("él ve el gato", "el ve él gato", :spanish, true) == "accents"
  expect group("łódź", "lódź", :other, true) == "accents"
}

test "a word that's added is no wrong accent" {
  key = "el niño habló"
  expect group(key, "el niño habló {each("también", "tambien")}", :spanish, true) == "extra_words"
  expect group(key, "el nino habló también", :spanish, true) == "accents extra_words"
  expect group("élève", "élève ou étudiant", :french, true) == "extra_words"
  expect group("un café [très sucré]", "un café très chaud", :french, true) == "extra_words"
  expect group("il est très content", "il est très très content", :french, true) == "extra_words"
}

test "a word that's left out is no wrong accent" {
  key = "il va à l'école"
  expect group(key, "il va l'école", :french, true) == "missing_words"
  expect group(key, "il va l'ecole", :french, true) == "accents missing_words"
  expect group(key, "il va a l'école", :french, true) == "accents"
  expect group("il va à Paris", "il va Paris", :french, true) == "missing_words"
  expect group("un café [très sucré]", "un café sucré", :french, true) == "missing_words"
  expect group("el niño habló", "el niño", :spanish, true) == "missing_words"
  expect group("tú y tu hermano", "y tu hermano", :spanish, true) == "missing_words"
  expect group("él come", "come", :spanish, true) == "missing_words"
}

test "a word isn't taken for a like one that was left out" {
  expect group("tú y tu hermano", "tu hermano", :spanish, true) == "missing_words"
  expect group("tú y tu hermano", "tu hermanos", :spanish, true) == "endings missing_words"
  expect group("él come el pan", "el pan", :spanish, true) == "articles missing_words"
  other = each("il téléphone à Marie", "elle a vu Paul", "nous avons téléphoné à Paul")
  expect group("il a parlé à Marie", other, :french, true) == "different_words"
  expect group("él habló y ella habla", "ella hablas", :spanish, true)
    == "word_order endings missing_words"
  expect group("él come|el niño come mucho pan", "el niño come", :spanish, true) == "extra_words"

  answer = each("où le chat ou le chien", "où le chat ou le")
  expect group("où est le chat ou le chien", answer, :french, true) == "missing_words"
}

test "where accents aren't tested either, a word isn't taken for a like one that was left out" {
  expect group("tú y tu hermano", "tu hermano", :spanish) == "missing_words"
  expect group("él come el pan", "el pan", :spanish) == "articles missing_words"
  expect group("à Paris", "il a été à Paris", :french) == "extra_words"
}

test "leaving words out doesn't hide an accent that may be on the wrong one of two like words" {
  answer = each("tú hermano", "tu y hermano", "tu y tu", "tu")
  expect group("tú y tu hermano", answer, :spanish, true) == "accents missing_words"
  expect group("hoy tú cantas con tu hermano", "hoy tú hermano", :spanish, true)
    == "accents missing_words"
  other = each("elle à vu Marie", "nous avons téléphoné a Paul")
  expect group("il a parlé à Marie", other, :french, true) == "accents different_words"
  expect group("où est le chat ou le chien", "où le chien", :french, true).starts_with("accents")
  expect group("está bien|esta", "bien esta", :spanish, true) == "accents word_order"
  expect group("il (mange|a mangé) une pomme", "pomme a il mange une", :french, true)
    == "accents word_order"
}

test "a word that's replaced is no wrong accent" {
  answer = each("le thé noir", "le chocolat noir", "le café glacé", "je ne sais pas")
  expect group("le café noir", answer, :french, true) == "different_words"
  expect group("le café noir", "le cafe blanc", :french, true) == "accents different_words"
  expect group("été", "hiver", :french, true) == "different_words"
}

test "replacing a word's neighbors doesn't make it its twin, while it keeps its position" {
  key = "{each("él", "[él]", "(él|ella)", "(ella|él)")} comió el pan"
  rest = each("quiere pan hoy", "comióun pan hoy", "quiere mucho pan")
  expect group(key, "él {rest}", :spanish, true) == "different_words"
}

test "a word with another ending or a misspelling needs the accented letters of the key's" {
  key = "el niño habló"
  expect group(key, each("el niño habla", "el niño hablé"), :spanish, true) == "accents endings"
  expect group(key, "el niño habla también", :spanish, true) == "accents endings extra_words"
  expect group(key, "el niño habla canción", :spanish, true) == "accents endings extra_words"
  expect group("yo hablo", "yo hablé", :spanish, true) == "accents endings"
  expect group("école", "cole", :french, true) == "accents spelling"
  expect group("élève", "élève ou élèves", :french, true) == "extra_words"
  expect group("élève", "élève ou {each("eleves", "èléves")}", :french, true)
    == "accents extra_words"
}

test "a word that's too badly misspelled is another word" {
  expect group("un éléphant", "un elefant", :french, true) == "accents spelling"
  expect group("un éléphant", "un elefan", :french, true) == "different_words"
}

test "a space in the wrong place doesn't make a right accent wrong" {
  key = "il va à Paris"
  expect group(key, "il va àParis", :french, true) == "punctuation"
  expect group(key, "va àParis", :french, true) == "spelling missing_words"
  expect group(key, "il va aParis", :french, true) == "accents punctuation"
  expect group("les écoles", "les é coles hier", :french, true) == "spelling extra_words"
  expect group("les écoles", "les e coles hier", :french, true) == "accents spelling extra_words"
  expect group("il l'a mis là", "il l'a mis la hier", :french, true) == "accents extra_words"
}

test "a space in the wrong place doesn't hide a wrong accent, in an answer with another slip" {
  key = "il est allé jusqu'à Paris"
  others = "punctuation endings missing_words"
  expect group(key, "il est allée jusqua Paris", :french, true) == "accents {others}"
  expect group(key, "il est allée jusquà Paris", :french, true) == others

  for right in ["il vas àParis", "va àParis", "ilvaàParis hier", "Paris vaà il"] {
    expect not group("il va à Paris", right, :french, true).contains("accents")
    expect group("il va à Paris", right.replace("à", "a"), :french, true).starts_with("accents")
  }

  expect group("ma sœur à Paris", "ma soeura Paris", :french, true).starts_with("accents")
  expect group("il va à la gare", "il va agare", :french, true).starts_with("accents")
  expect group("dámelo ahora", "da melo ya", :spanish, true) == "accents different_words"
  expect group("dámelo ahora", "dá melo ya", :spanish, true) == "different_words"
}

test "an added article doesn't keep a missing space from being mended" {
  for (language, key, right, wrong) in [
    (
      Language.spanish,
      "(él|ella) comió el pan",
      "el lunes él comióel pan",
      "ella comioel pan el lunes",
    ),
    (:french, "le café est (ici|là)", "la café estlà", "la café estla"),
  ] {
    expect not group(key, right, language, true).contains("accents")
    expect group(key, wrong, language, true).starts_with("accents")
  }
}

test "a word that only happens to have the letters of two of the key's is no wrong accent" {
  expect group("él la ve hoy", "ella la ve hoy", :spanish, true) == "different_words"
  expect group("él las ve hoy", "ellas las ve hoy", :spanish, true) == "different_words"
  other = each("ella come una manzana", "ellos beben")
  expect group("él come (la|los) manzana", other, :spanish, true) == "different_words"
  expect group("il est là", "il l'a vu", :french, true) == "different_words"
}

test "a word of the key and an article aren't taken for another that was split" {
  expect group("(él|ella) ve", "él la ve hoy", :spanish, true) == "articles extra_words"
  expect group("(él|ella) ve", "el la ve hoy", :spanish, true) == "accents articles extra_words"
}

type Pick = Int where 0 <= it <= 15

fn text_of(picks: [Pick]) -> Text {
  pieces = "le /l'/là /é/e/È/s/ /,/chat /\u{301}/ø/o/ς/σ/İ".split('/').list()
  answers.tidy(picks.map(pick => pieces[pick]).join(""))
}

test "every answer that isn't accepted has a group" (
  key: List<Pick>,
  answer: List<Pick>,
  tests_accents: Bool,
) {
  (expected, given) = (text_of([4] + key), text_of(answer))
  if expected != given { expect group(expected, given, :french, tests_accents) != "" }
}

type Position = Int where 0 <= it <= 3
type Slip = move_to_end(Position) | add_ending(Position) | shout(Position) | add_article | add_word

test "a wrong accent is found among any other slips" (wrong: Position, slips: List<Slip>) {
  var words: List<Text> = ["zoé", "préfère", "déjà", "noël"]
  words[wrong] = ["zoè", "prèfére", "dèjà", "noel"][wrong]
  for slip in slips.first_items(3) {
    match slip {
      :move_to_end(at) => {
        moved = words.remove(at)
        words.push(moved)
      }
      :add_ending(at) => if not words[at].lower_ascii().ends_with("s") { words[at].add("s") }
      :shout(at) => words[at] = unicode.upper(words[at])
      :add_article => words.push("le")
      :add_word => words.push("vite")
    }
  }

  expect group("zoé préfère déjà noël", words.join(" "), :french, true).starts_with("accents")
}

type Other = none_at_all | moved | ending | left_out | added
type Space = missing_before | missing_after | spare(Position)

test "a word with a misplaced space has `accents` just if they're wrong, whatever else slips" (
  at: Position,
  space: Space,
  other: Other,
  other_at: Position,
) {
  is_wrong = each(false, true)
  var words: List<Text> = ["chloé", "préfère", "déjà", "noël"]
  if is_wrong { words[at] = ["chloe", "prèfére", "dèjà", "noel"][at] }
  judged = copy words[at]
  if other_at == at and other is :ending | :left_out { return }
  match other {
    :none_at_all => {}
    :moved => {
      moved = words.remove(other_at)
      words.push(moved)
    }
    :ending => words[other_at].add("s")
    :left_out => _ = words.remove(other_at)
    :added => words.insert(other_at, "vite")
  }

  place = words.find(judged) else panic("that word is kept")
  if space is :spare(letters) {
    var chars = judged.char_list()
    chars.insert(min(letters + 1, chars.size - 1), ' ')
    words[place] = chars.map(c => "{c}").join("")
  } else {
    // If it's run into a word that isn't the key's, the two are simply another word.
    first = if space is :missing_before { place - 1 } else { place }
    if words.get(first) is none or words.get(first + 1) is none { return }
    if words[first..first + 2].any(word => word == "vite" or word.ends_with("s")) { return }
    second = words.remove(first + 1)
    words[first].add(second)
  }

  kinds = group("chloé préfère déjà noël", words.join(" "), :french, true)
  expect kinds.starts_with("accents") == is_wrong
}

type Term = Int where 0 <= it <= 7
type Part = required(Term) | optional(Term) | optional_pair(Term, Term) | either(Term, Term)

const terms: List<Text> = ["le", "chat", "chats", "noir", "nior", "café", "très", "vite"]

fn sentence(words: [Term]) -> Text { words.first_items(5).map(word => terms[word]).join(" ") }

fn key_of(word: Term, parts: [Part]) -> Text {
  written = parts.first_items(3).map(part => match part {
    :required(a) => "{terms[a]}"
    :optional(a) => "[{terms[a]}]"
    :optional_pair(a, b) => "[{terms[a]} {terms[b]}]"
    :either(a, b) => "({terms[a]}|{terms[b]})"
  })

  "{written.join(" ")} {terms[word]}"
}

test "an answer is a near miss of a key if it's one of anything that the key accepts" (
  word: Term,
  parts: List<Part>,
  words: List<Term>,
) {
  (key, answer) = (key_of(word, parts), sentence(words))
  accepted = keys.expand(key, :french)
  if accepted.has(answer) { return }

  near_misses = accepted.map(one => group(one, answer)).filter(kinds => kinds != "different_words")
  if near_misses.is_empty() {
    expect group(key, answer) == "different_words"
  } else {
    expect near_misses.has(group(key, answer))
  }
}

test "making an accented word optional is the same as dropping it, for whoever leaves it out" (
  before: List<Term>,
  word: Term,
  words: List<Term>,
) {
  (start, end) = (sentence(before), terms[word])
  answer = each(sentence(words), "{start} {sentence(words)}")
  if keys.expand("{start} {end}", :french).has(answers.tidy(answer)) { return }

  expect group("{start} [déjà] {end}", answer, :french, true)
    == group("{start} {end}", answer, :french, true)
}

test "an optional word's wrong accent is found, whatever else the key and the answer have" (
  word: Term,
  parts: List<Part>,
  before: List<Term>,
  after: List<Term>,
) {
  key = "{key_of(word, parts)} {each("[déjà]", "[déjà bien cuit]", "(cru|déjà cuit)")}"
  answer = "{sentence(before)} {each("deja", "dèjà", "Déja")} {sentence(after)}"
  expect group(key, answer, :french, true).starts_with("accents")
}

test "a key's word with a wrong accent is found, however often it's also written rightly" (
  word: Term,
  parts: List<Part>,
  before: List<Term>,
  after: List<Term>,
) {
  key = "{key_of(word, parts)} {each("déjà", "[déjà]", "déjà déjà")}"
  (right, wrong) = ("déjà ".repeat(each(0..3)), each("deja", "dèjà"))
  words = each("{right} {sentence(after)} {wrong}", "{wrong} {sentence(after)} {right}")
  expect group(key, "{sentence(before)} {words}", :french, true).starts_with("accents")
}

test "an optional word's wrong accent is found, whatever other slip the word has" (
  word: Term,
  parts: List<Part>,
  before: List<Term>,
  after: List<Term>,
) {
  key = "{key_of(word, parts)} {each("[sucré]", "[sucré et bien cuit]", "(cru|sucré et cuit)")}"
  answer = "{sentence(before)} {each("sucres", "sucrè", "sukre", "scure")} {sentence(after)}"
  expect group(key, answer, :french, true).starts_with("accents")
}

test "a wrong accent adds `accents` to an answer's group, and changes nothing else" (
  word: Term,
  parts: List<Part>,
  words: List<Term>,
  position: u8,
) {
  (right, wrong) = each(("là", "la"), ("dû", "du"), ("déjà", "deja"), ("une", "uné"))
  part = each("{right}", "[{right}]", "[{right} cuit]", "(cru|{right})", "(cru|{right} bien cuit)")
  key = "{part} {key_of(word, parts)}"
  accepted = keys.expand(key, :french)

  // The answer's other words are any at all, or those of an accepted one.
  others = each(sentence(words), accepted[Int(position) % accepted.size].replace(right, ""))
  var template = others.words().list()
  template.insert(Int(position) % (template.size + 1), "_")
  (good, bad) = (template.join(" ").replace("_", right), template.join(" ").replace("_", wrong))
  expected = if accepted.has(good) { "" } else { group(key, good, :french, true) }

  // Beside the other alternative, "la" is an added article.
  if template.has("cru") and Language.french.is_article(wrong) { return }

  // Accepting more answers may not move one into `different_words` (rule 7), so that kind is
  // told from the answer as it was written.
  is_different = accepted.all(one => group(one, bad) == "different_words")
  if is_different != (expected == "different_words") { return }

  expect group(key, bad, :french, true) == "accents {expected}".trim()
}

// Each key offers a word that's an article but for its accent. `twin` is that article.
table Sample | language: Language | twin: Str | key: Str {
  speaks     | :spanish           | "el"      | "(él|ella) habla español"
  opened     | :spanish           | "el"      | "[ella|él] abrió la puerta"
  ate        | :spanish           | "el"      | "(él|ella) comió el pan"
  spoke      | :spanish           | "el"      | "él habló|habló él|ella habló"
  coffee     | :french            | "la"      | "le café est (ici|là)"
  had_to     | :french            | "du"      | "elle a (dû|pu) payer le thé"
  espresso   | :italian           | "la"      | "il caffè è (qui|là)"
  classes    | :portuguese        | "as"      | "as aulas começam (às|pelas) três"
}

type Change =
  | add_twin(u8)
  | add_article(u8, which: u8)
  | swap_in_twin(u8)
  | add_word(u8)
  | leave_out(u8)
  | move(u8, to: u8)
  | add_ending(u8)

fn Sample.changed(self, accepted: Str, changes: [Change]) -> List<Text> {
  articles = @language.articles.words().list()
  var words = accepted.words().map(word => "{word}")
  for change in changes {
    size = words.size
    match change {
      :add_twin(at) => words.insert(at % (size + 1), @twin)
      :add_article(at, which) => words.insert(at % (size + 1), articles[which % articles.size])
      :swap_in_twin(at) => words[at % size] = @twin
      :add_word(at) => words.insert(at % (size + 1), "zzz")
      :leave_out(at) => if size > 1 { _ = words.remove(at % size) }
      :move(at, to) => {
        moved = words.remove(at % size)
        words.insert(to % size, moved)
      }
      :add_ending(at) => {
        edit word = words[at % size]
        if word.char_count() > 3 and not word.ends_with("s") { word.add("s") }
      }
    }
  }

  words
}

// It's empty for an answer that's accepted.
fn Sample.group(self, answer: Str) -> Text {
  if keys.expand(@key, @language).has(answer) { "" } else { group(@key, answer, @language, true) }
}

test "whatever articles an answer has, a wrong accent in any of its words only adds `accents`" (
  sample: Sample,
  chosen: u8,
  changes: List<Change>,
) {
  accepted = keys.expand(sample.key, sample.language)
  words = sample.changed(accepted[chosen % accepted.size], changes.first_items(each(1..4)))
  expected = sample.group(words.join(" "))
  if expected.starts_with("accents") { return }

  for at, word in words {
    if word == "zzz" or sample.language.is_article(word) { continue }
    plain = phrases.without_accents(word)
    var wrong = copy words
    wrong[at] = if plain == word {
      unicode.nfc("{word[..1]}\u{302}{word[1..]}")
    } else {
      copy plain
    }

    kinds = sample.group(wrong.join(" "))

    // An article may be right as it stands, and `different_words` is told from what was written.
    if plain == sample.twin {
      if not kinds.starts_with("accents") { continue }
      if kinds.contains("different_words") != expected.contains("different_words") { continue }
    }

    expect (wrong, kinds) == (wrong, "accents {expected}".trim())
  }
}

test "whatever alternatives the key has, a misplaced space neither adds `accents` nor hides them" (
  sample: Sample,
  chosen: u8,
  first: u8,
  unaccented: u8?,
) {
  accepted = keys.expand(sample.key, sample.language)
  var words = sample.changed(accepted[chosen % accepted.size], [])
  if unaccented is some(at) {
    edit word = words[at % words.size]
    word = phrases.without_accents(word)
  }

  // Two words are run together, or one that's long enough to tell is split.
  var misspaced = copy words
  at = first % (words.size - 1)
  if each(true, false) {
    next = misspaced.remove(at + 1)
    misspaced[at].add(next)
  } else if words[at].char_count() >= 4 {
    misspaced[at].insert(1, " ")
  }

  frame = each("_ zzz", "zzz _", "_ {sample.twin} zzz", "{sample.twin} zzz _")
  (spaced, answer) = (frame.replace("_", words.join(" ")), frame.replace("_", misspaced.join(" ")))
  expect (answer, sample.group(answer).starts_with("accents"))
    == (answer, sample.group(spaced).starts_with("accents"))
}

// Ways to write a word of the key, with its accents and without. No two rows are alike, and none is
// like a stranger.
table Model | right: Str | misaccented: Str | slipped: Str | slipped_and_misaccented: Str {
  pupil     | "élève"    | "èléve"          | "élèves"     | "eleves"
  sweet     | "sucré"    | "sucre"          | "sukré"      | "sucrons"
  forest    | "forêt"    | "forét"          | "forêts"     | "foert"
  sing      | "chante"   | "chanté"         | "chantons"   | "chantée"
}

// `slipped_and_misaccented`, with the key's accents on the letters that the two have in common.
table mended(model: Model) -> Str {
  :pupil  => "élèves"
  :sweet  => "sucrons"
  :forest => "foert"
  :sing   => "chantee"
}

type Stranger = Int where 0 <= it <= 4
type Place = required | optional | alternative
type Token = stranger(Stranger) | right(Model) | slipped(Model)

fn Token.text(self) -> Str {
  match self {
    :stranger(at) => ["thé", "déjà", "être", "vite", "la"][at]
    :right(model) => model.right
    :slipped(model) => model.slipped
  }
}

test "an answer has `accents` just if it miswrites a word of the key, whatever it adds or omits" (
  places: [Place; 3],
  tokens: List<Token>,
  miswritten: Model,
  position: u8,
) {
  parts = [0, 1, 2].map(at => match places[at] {
    :required => "{Model.all[at].right}"
    :optional => "[{Model.all[at].right}]"
    :alternative => "(bien|{Model.all[at].right})"
  })

  key = "{parts.join(" ")} {Model.sing.right}"
  (mistake, meant) = each(
    ("", ""),
    (miswritten.misaccented, miswritten.right),
    (miswritten.slipped_and_misaccented, mended(miswritten)),
  )
  var words = tokens.first_items(6).map(token => token.text())
  words.insert(Int(position) % (words.size + 1), "_")
  answer = answers.tidy(words.join(" ").replace("_", mistake))
  if keys.expand(key, :french).has(answer) { return }

  right = answers.tidy(words.join(" ").replace("_", meant))
  kinds = if keys.expand(key, :french).has(right) { "" } else { group(key, right) }
  others = kinds.trim_prefix("accents").trim()
  expected = if mistake == "" { "{others}" } else { "accents {others}" }
  expect group(key, answer, :french, true) == expected.trim()
}

test "an accent that's on the wrong one of two like words is found, however the parts are moved" (
  order: [u8; 4],
) {
  (key, plural) = ("hoy tú cantas con tu hermano", each("", "s"))
  parts = ["hoy", "tu cantas", "con", "tú hermano{plural}"]
  answer = [0, 1, 2, 3].sorted_by(at => order[at]).map(at => parts[at]).join(" ")
  expect group(key, answer, :spanish, true).starts_with("accents")
}

// Each has one of two like words, between neighbors that tell which.
table Clause | right: Str         | wrong: Str {
  you        | "hoy tú cantas"    | "hoy tu cantas"
  your       | "con tu hermano"   | "con tú hermano"
  he         | "pero él come"     | "pero el come"
  the        | "todo el pan"      | "todo él pan"
  spoke      | "ayer habló mucho" | "ayer hablo mucho"
  speaks     | "ahora habla poco" | "ahora hablé poco"
}

type Fate = kept | cut_short | left_out | replaced | followed

test "whichever clauses are left out or replaced, just a wrong accent in the rest is found" (
  order: [u8; 6],
  fates: [Fate; 6],
  mistake: Clause,
) {
  miswritten: Clause? = each(none, some(mistake))
  clauses = Clause.all.sorted_by(clause => order[Int(clause)])
  written = clauses.map(clause => {
    text = if miswritten == some(clause) { clause.wrong } else { clause.right }
    match fates[Int(clause)] {
      :cut_short => text.words().list()[1..].join(" ")
      :left_out if miswritten != some(clause) => ""
      :replaced if miswritten != some(clause) => "quizá"
      :followed => "{text} también"
      else => "{text}"
    }
  })

  (key, answer) = (clauses.map(clause => clause.right).join(" "), answers.tidy(written.join(" ")))
  if answer == key { return }
  expect group(key, answer, :spanish, true).starts_with("accents") == (miswritten is not none)
}

type Shape = whole | without_first_word | without_last_word
type ClauseAt = Int where 0 <= it <= 5

fn Shape.of(self, clause: Str) -> Text {
  words = clause.words().list()
  match self {
    :whole => clause
    :without_first_word => words[1..].join(" ")
    :without_last_word => words[..2].join(" ")
  }
}

test "wherever some clauses are moved, the answer has `accents` just if one is wrong" (
  order: [u8; 6],
  shapes: [Shape; 6],
  cuts: [ClauseAt; 3],
  mistakes: List<Clause>,
  tests_accents: Bool,
) {
  // The clauses from `start` to `middle` trade places with those from there to `end`.
  [start, middle, end] = cuts.sorted() else panic("there are three")
  if start == middle { return }
  clauses = Clause.all.sorted_by(clause => order[Int(clause)])
  moved = [clauses[..start], clauses[middle..=end], clauses[start..middle], clauses[end + 1..]]

  // Where accents aren't tested, "hablé" for "habla" is just another ending.
  miswritten = mistakes.filter(it => tests_accents or it is not :speaks).first_items(each(0..3))
  key = clauses.map(clause => shapes[Int(clause)].of(clause.right)).join(" ")
  written = moved.flat_map(part => part.map(clause => {
    shapes[Int(clause)].of(if miswritten.has(clause) { clause.wrong } else { clause.right })
  }))

  kinds = group(key, written.join(" "), :spanish, tests_accents)
  if miswritten.is_empty() {
    expect kinds == "word_order"
  } else {
    expect kinds.starts_with("accents")
  }
}

type Article = Int where 0 <= it <= 3

test "wherever articles are added, the answer has `accents` just if a word of the key lost its own" (
  order: [u8; 6],
  size: ClauseAt,
  added: List<(Article, u8)>,
  tests_accents: Bool,
) {
  all = ["là", "dû", "la", "il", "travaille", "ici"]
  key = [0, 1, 2, 3, 4, 5].sorted_by(at => order[at]).first_items(size + 1).map(at => all[at])
  (lost, noun) = (each("", "là", "dû"), each("", " nuit"))
  if added.is_empty() or not (lost == "" or key.has(lost)) { return }

  var words = key.map(word => if word == lost { Phrase(word, :french).bare } else { "{word}" })
  for (article, position) in added.first_items(2) {
    words.insert(Int(position) % (words.size + 1), "{["la", "du", "le", "une"][article]}{noun}")
  }

  // The key may also offer "là" or "dû" in place of a word that the student wrote.
  pattern = key.join(" ").replace("ici", each("ici", "(ici|là)", "(dû|ici)"))
  kinds = group(pattern, words.join(" "), :french, tests_accents)
  if lost == "" {
    expect kinds == if noun == "" { "articles" } else { "articles extra_words" }
  } else {
    expect kinds.starts_with("accents")
  }
}

// A piece of a word, as the key has it and as a student typed it.
table Piece | wanted: Str | typed: Str {
  plain     | "f"         | "f"
  letter_s  | "s"         | "s"
  digit     | "2"         | "2"
  accented  | "ü"         | "ü"
  no_accent | "é"         | "e"
  capital   | "t"         | "T"
  kept      | "œ"         | "œ"
  split_oe  | "œ"         | "oe"
  split_ae  | "æ"         | "ae"
  split_ss  | "ß"         | "ss"
  joined_oe | "oe"        | "œ"
  joined_ae | "ae"        | "æ"
  joined_ss | "ss"        | "ß"
}

test "a word is a misspelling whichever of its ligatures are split or joined" (
  before: List<Piece>,
  after: List<Piece>,
  language: Language,
  tests_accents: Bool,
) {
  ligature: Piece = each(:split_oe, :split_ae, :split_ss, :joined_oe, :joined_ae, :joined_ss)
  pieces = before.first_items(3) + [ligature] + after.first_items(3)
  key = pieces.map(piece => piece.wanted).join("")
  answer = pieces.map(piece => piece.typed).join("")

  accents = if pieces.has(:no_accent) { "accents " } else { "" }
  capitals = if pieces.has(:capital) { "capitals " } else { "" }
  expect group(key, answer, language, tests_accents) == "{accents}{capitals}spelling"
}

test "a stroke is an accent on any Latin letter" {
  expect group("ruoŧa", "ruota", :other, true) == "accents"
  expect group("łatwy", "ƚatwy", :other, true) == "accents"

  (marked, plain) =
    ("ⱥƀȼꞓđɇꞙǥħɨɉꝁꝃŀłƚⱡøᵽꝙɍŧⱦʉꞹꝟɏƶ".char_list(), "abccdefghijkkllllopqrttuuvyz".char_list())
  for at, letter in marked {
    (right, wrong) = ("x{letter}", "x{plain[at]}")
    expect group(right, wrong, :other) == "accents" and group(wrong, right, :other) == "accents"
    expect group(unicode.upper(right), unicode.upper(wrong), :other) == "accents"
    expect group(right, unicode.upper(right), :other, true) == "capitals"
  }
}

test "every mark that Unicode splits from a Latin, Greek or Cyrillic letter is an accent" {
  for code in 0xc0..0x2000 {
    if 0x530 <= code < 0x1e00 { continue }  // other scripts
    letter = Char.of(u32(code)) else continue
    [plain, _, ..] = unicode.nfd("{letter}").char_list() else continue
    if not unicode.is_letter(letter) { continue }
    expect group("x{letter}", "x{plain}", :other) == "accents"
    expect group("x{plain}", "x{letter}", :other) == "accents"
  }
}

test "the wrong form of a small letter is a misspelling, and no difference in capitals" {
  expect group("λόγος", "λόγοσ", :other) == "spelling"
  expect group("ο λόγος", "ο λόγοσ μου", :other) == "spelling extra_words"
  expect group("λόγος", "ΛΌΓΟΣ", :other) == "capitals"
}

test "an answer only differs in its capitals if it or the key has one" {
  for code in 0..0x10000 {
    letter = Char.of(u32(code)) else continue
    (key, answer) = ("x{unicode.fold_char(letter)}", "x{letter}")
    if answers.tidy(key) != answers.tidy(answer) and unicode.lower(key + answer) == key + answer {
      expect not group(key, answer, :other).contains("capitals")
    }
  }
}
