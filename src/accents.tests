// Which answers have `accents`. twins.tests has the keys with a word both with and without one.
import unicode
import ./answers
import ./grouping { group, key_of, KeyPart, sentence, Term }
import ./keys

test "on a question that tests accents, no other difference hides a wrong one" {
  expect group("élève", "eleves", tests_accents: true) == "accents endings"
  expect group("élève", "élèves", tests_accents: true) == "endings"
  expect group("élève", "èlèvés", tests_accents: true) == "accents endings"
  expect group("élève", "èléves", tests_accents: true) == "accents endings"
  expect group("cet été", "mon été", tests_accents: true) == "different_words"
  expect group("él ve el gato", "el ve él gato", :spanish, true) == "accents"
  expect group("łódź", "lódź", :other, true) == "accents"
}

type Position = Int where 0 <= it <= 3
type Slip = move_to_end(Position) | add_ending(Position) | shout(Position) | add_article | add_word

test "a wrong accent is found among any other slips" (wrong: Position, slips: List<Slip>) {
  var words: List<Text> = ["zoé", "préfère", "déjà", "noël"]
  words[wrong] = ["zoè", "prèfére", "dèjà", "noel"][wrong]
  for slip in slips.first_items(3) {
    match slip {
      :move_to_end(at) => {
        moved = words.remove(at)
        words.push(moved)
      }
      :add_ending(at) => if not words[at].lower_ascii().ends_with("s") { words[at].add("s") }
      :shout(at) => words[at] = unicode.upper(words[at])
      :add_article => words.push("le")
      :add_word => words.push("vite")
    }
  }

  expect group("zoé préfère déjà noël", words.join(" "), :french, true).starts_with("accents")
}

test "a wrong accent is found beside the same word with the right one" {
  expect group("élève", "élève ou eleve", :french, true) == "accents extra_words"
  expect group("il est très content", "il est très tres content", :french, true)
    == "accents extra_words"
  expect group("él come pan", "él come el pan", :spanish, true) == "articles"
}

test "a key's word with a wrong accent is found, however often it's also written rightly" (
  word: Term,
  parts: List<KeyPart>,
  before: List<Term>,
  after: List<Term>,
) {
  key = "{key_of(word, parts)} {each("déjà", "[déjà]", "déjà déjà")}"
  (right, wrong) = ("déjà ".repeat(each(0..3)), each("deja", "dèjà"))
  words = each("{right} {sentence(after)} {wrong}", "{wrong} {sentence(after)} {right}")
  expect group(key, "{sentence(before)} {words}", :french, true).starts_with("accents")
}

test "an optional word that's left out is no wrong accent" {
  expect group("[él] come pan", "come pan hoy", :spanish, true) == "extra_words"
  expect group("[él] come pan", "come mucho arroz", :spanish, true) == "different_words"
  expect group("un café [très sucré]", "un café bien chaud", :french, true) == "extra_words"
}

test "an optional word that's written needs its accents" {
  key = "un café [très sucré]"
  expect group(key, "un café tres chaud", :french, true) == "accents extra_words"
  expect group(key, "un café tres", :french, true) == "accents missing_words"
  expect group(key, "un café tres chaud", :french, false) == "extra_words"
  expect group("chat [forêt]", "chat foert", :french, true) == "accents spelling"
  expect group("[él mismo] come el pan", "él solo come el pan", :spanish, true) == "extra_words"
  expect group("[él mismo] come el pan", "el solo come el pan", :spanish, true)
    == "accents extra_words"
}

test "an optional word's wrong accent is found, whatever else the key and the answer have" (
  word: Term,
  parts: List<KeyPart>,
  before: List<Term>,
  after: List<Term>,
) {
  key = "{key_of(word, parts)} {each("[déjà]", "[déjà bien cuit]", "(cru|déjà cuit)")}"
  answer = "{sentence(before)} {each("deja", "dèjà", "Déja")} {sentence(after)}"
  expect group(key, answer, :french, true).starts_with("accents")
}

test "a wrong accent is found in an optional word that has another slip too" {
  key = "un café [très sucré]"
  expect group(key, "un café sucres", :french, true) == "accents extra_words"
  expect group("il (mange|a mangé)", "il manges", :french, true) == "endings"
}

test "an optional word's wrong accent is found, whatever other slip the word has" (
  word: Term,
  parts: List<KeyPart>,
  before: List<Term>,
  after: List<Term>,
) {
  key = "{key_of(word, parts)} {each("[sucré]", "[sucré et bien cuit]", "(cru|sucré et cuit)")}"
  answer = "{sentence(before)} {each("sucres", "sucrè", "sukre", "scure")} {sentence(after)}"
  expect group(key, answer, :french, true).starts_with("accents")
}

test "a word that's added is no wrong accent" {
  key = "el niño habló"
  expect group(key, "el niño habló {each("también", "tambien")}", :spanish, true) == "extra_words"
  expect group(key, "el nino habló también", :spanish, true) == "accents extra_words"
  expect group("élève", "élève ou étudiant", :french, true) == "extra_words"
  expect group("un café [très sucré]", "un café très chaud", :french, true) == "extra_words"
  expect group("il est très content", "il est très très content", :french, true) == "extra_words"
}

test "a word that's left out is no wrong accent" {
  key = "il va à l'école"
  expect group(key, "il va l'école", :french, true) == "missing_words"
  expect group(key, "il va l'ecole", :french, true) == "accents missing_words"
  expect group(key, "il va a l'école", :french, true) == "accents"
  expect group("il va à Paris", "il va Paris", :french, true) == "missing_words"
  expect group("un café [très sucré]", "un café sucré", :french, true) == "missing_words"
  expect group("el niño habló", "el niño", :spanish, true) == "missing_words"
  expect group("tú y tu hermano", "y tu hermano", :spanish, true) == "missing_words"
  expect group("él come", "come", :spanish, true) == "missing_words"
}

test "a word that's replaced is no wrong accent" {
  answer = each("le thé noir", "le chocolat noir", "le café glacé", "je ne sais pas")
  expect group("le café noir", answer, :french, true) == "different_words"
  expect group("le café noir", "le cafe blanc", :french, true) == "accents different_words"
  expect group("été", "hiver", :french, true) == "different_words"
}

test "a word with another ending or a misspelling needs the accented letters of the key's" {
  key = "el niño habló"
  expect group(key, each("el niño habla", "el niño hablé"), :spanish, true) == "accents endings"
  expect group(key, "el niño habla también", :spanish, true) == "accents endings extra_words"
  expect group(key, "el niño habla canción", :spanish, true) == "accents endings extra_words"
  expect group("yo hablo", "yo hablé", :spanish, true) == "accents endings"
  expect group("école", "cole", :french, true) == "accents spelling"
  expect group("élève", "élève ou élèves", :french, true) == "extra_words"
  expect group("élève", "élève ou {each("eleves", "èléves")}", :french, true)
    == "accents extra_words"
}

test "a word that's too badly misspelled is another word" {
  expect group("un éléphant", "un elefant", :french, true) == "accents spelling"
  expect group("un éléphant", "un elefan", :french, true) == "different_words"
}

// Ways to write a word of the key, with its accents and without. No two rows are alike, and none is
// like a stranger.
table WordOfKey | right: Str | misaccented: Str | slipped: Str | slipped_and_misaccented: Str {
  pupil         | "élève"    | "èléve"          | "élèves"     | "eleves"
  sweet         | "sucré"    | "sucre"          | "sukré"      | "sucrons"
  forest        | "forêt"    | "forét"          | "forêts"     | "foert"
  sing          | "chante"   | "chanté"         | "chantons"   | "chantée"
}

// `slipped_and_misaccented`, with the key's accents on the letters that the two have in common.
table put_right(word: WordOfKey) -> Str {
  :pupil  => "élèves"
  :sweet  => "sucrons"
  :forest => "foert"
  :sing   => "chantee"
}

type Stranger = Int where 0 <= it <= 4
type RoleInKey = required | optional | alternative
type WordOfAnswer = stranger(Stranger) | right(WordOfKey) | slipped(WordOfKey)

fn WordOfAnswer.text(self) -> Str {
  match self {
    :stranger(at) => ["thé", "déjà", "être", "vite", "la"][at]
    :right(word) => word.right
    :slipped(word) => word.slipped
  }
}

test "an answer has `accents` just if it miswrites a word of the key, whatever it adds or omits" (
  places: [RoleInKey; 3],
  tokens: List<WordOfAnswer>,
  miswritten: WordOfKey,
  position: u8,
) {
  parts = [0, 1, 2].map(at => match places[at] {
    :required => "{WordOfKey.all[at].right}"
    :optional => "[{WordOfKey.all[at].right}]"
    :alternative => "(bien|{WordOfKey.all[at].right})"
  })

  key = "{parts.join(" ")} {WordOfKey.sing.right}"
  (mistake, meant) = each(
    ("", ""),
    (miswritten.misaccented, miswritten.right),
    (miswritten.slipped_and_misaccented, put_right(miswritten)),
  )
  var words = tokens.first_items(6).map(token => token.text())
  words.insert(Int(position) % (words.size + 1), "_")
  answer = answers.tidy(words.join(" ").replace("_", mistake))
  if keys.expand(key, :french).has(answer) { return }

  right = answers.tidy(words.join(" ").replace("_", meant))
  kinds = if keys.expand(key, :french).has(right) { "" } else { group(key, right) }
  others = kinds.trim_prefix("accents").trim()
  expected = if mistake == "" { "{others}" } else { "accents {others}" }
  expect group(key, answer, :french, true) == expected.trim()
}
