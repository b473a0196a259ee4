// A misplaced space neither hides a wrong accent nor makes a right one wrong.
import ./grouping { group, KeyWithTwin }
import ./keys

test "a space in the wrong place doesn't make a right accent wrong" {
  key = "il va à Paris"
  expect group(key, "il va àParis", :french, true) == "punctuation"
  expect group(key, "va àParis", :french, true) == "spelling missing_words"
  expect group(key, "il va aParis", :french, true) == "accents punctuation"
  expect group("les écoles", "les é coles hier", :french, true) == "spelling extra_words"
  expect group("les écoles", "les e coles hier", :french, true) == "accents spelling extra_words"
  expect group("il l'a mis là", "il l'a mis la hier", :french, true) == "accents extra_words"
}

test "a right accent stays right beside a misplaced space that isn't mended" {
  for (key, answer) in [("en été", "en ét é ici"), ("il va à Paris", "il va à àParis")] {
    expect mend(Phrase(answer, :french), [Phrase(key, :french)], :french) is none
    expect not group(key, answer, :french, true).contains("accents")
  }
}

test "a space in the wrong place doesn't hide a wrong accent, in an answer with another slip" {
  key = "il est allé jusqu'à Paris"
  others = "punctuation endings missing_words"
  expect group(key, "il est allée jusqua Paris", :french, true) == "accents {others}"
  expect group(key, "il est allée jusquà Paris", :french, true) == others

  for right in ["il vas àParis", "va àParis", "ilvaàParis hier", "Paris vaà il"] {
    expect not group("il va à Paris", right, :french, true).contains("accents")
    expect group("il va à Paris", right.replace("à", "a"), :french, true).starts_with("accents")
  }

  expect group("ma sœur à Paris", "ma soeura Paris", :french, true).starts_with("accents")
  expect group("il va à la gare", "il va agare", :french, true).starts_with("accents")
  expect group("dámelo ahora", "da melo ya", :spanish, true) == "accents different_words"
  expect group("dámelo ahora", "dá melo ya", :spanish, true) == "different_words"
}

type Position = Int where 0 <= it <= 3
type OtherSlip = none_at_all | moved | ending | left_out | added
type MisplacedSpace = missing_before | missing_after | spare(Position)

test "a word with a misplaced space has `accents` just if they're wrong, whatever else slips" (
  at: Position,
  space: MisplacedSpace,
  other: OtherSlip,
  other_at: Position,
) {
  is_wrong = each(false, true)
  var words: List<Text> = ["chloé", "préfère", "déjà", "noël"]
  if is_wrong { words[at] = ["chloe", "prèfére", "dèjà", "noel"][at] }
  judged = copy words[at]
  if other_at == at and other is :ending | :left_out { return }
  match other {
    :none_at_all => {}
    :moved => {
      moved = words.remove(other_at)
      words.push(moved)
    }
    :ending => words[other_at].add("s")
    :left_out => _ = words.remove(other_at)
    :added => words.insert(other_at, "vite")
  }

  place = words.find(judged) else panic("that word is kept")
  if space is :spare(letters) {
    var chars = judged.char_list()
    chars.insert(min(letters + 1, chars.size - 1), ' ')
    words[place] = chars.map(c => "{c}").join("")
  } else {
    // If it's run into a word that isn't the key's, the two are simply another word.
    first = if space is :missing_before { place - 1 } else { place }
    if words.get(first) is none or words.get(first + 1) is none { return }
    if words[first..first + 2].any(word => word == "vite" or word.ends_with("s")) { return }
    second = words.remove(first + 1)
    words[first].add(second)
  }

  kinds = group("chloé préfère déjà noël", words.join(" "), :french, true)
  expect kinds.starts_with("accents") == is_wrong
}

test "an added article doesn't keep a missing space from being mended" {
  for (language, key, right, wrong) in [
    (
      Language.spanish,
      "(él|ella) comió el pan",
      "el lunes él comióel pan",
      "ella comioel pan el lunes",
    ),
    (:french, "le café est (ici|là)", "la café estlà", "la café estla"),
  ] {
    expect not group(key, right, language, true).contains("accents")
    expect group(key, wrong, language, true).starts_with("accents")
  }
}

test "a word that only happens to have the letters of two of the key's is no wrong accent" {
  expect group("él la ve hoy", "ella la ve hoy", :spanish, true) == "different_words"
  expect group("él las ve hoy", "ellas las ve hoy", :spanish, true) == "different_words"
  other = each("ella come una manzana", "ellos beben")
  expect group("él come (la|los) manzana", other, :spanish, true) == "different_words"
  expect group("il est là", "il l'a vu", :french, true) == "different_words"
}

test "a word of the key and an article aren't taken for another that was split" {
  expect group("(él|ella) ve", "él la ve hoy", :spanish, true) == "articles extra_words"
  expect group("(él|ella) ve", "el la ve hoy", :spanish, true) == "accents articles extra_words"
}

test "whatever alternatives the key has, a misplaced space neither adds `accents` nor hides them" (
  drawn: KeyWithTwin,
  chosen: u8,
  first: u8,
  unaccented: u8?,
) {
  accepted = keys.expand(drawn.key, drawn.language)
  var words = accepted[chosen % accepted.size].words().map(word => "{word}")
  if unaccented is some(at) {
    edit word = words[at % words.size]
    word = phrases.without_accents(word)
  }

  // Two words are run together, or one that's long enough to tell is split.
  var misspaced = copy words
  at = first % (words.size - 1)
  if each(true, false) {
    next = misspaced.remove(at + 1)
    misspaced[at].add(next)
  } else if words[at].char_count() >= 4 {
    misspaced[at].insert(1, " ")
  }

  frame = each("_ zzz", "zzz _", "_ {drawn.twin} zzz", "{drawn.twin} zzz _")
  (spaced, answer) = (frame.replace("_", words.join(" ")), frame.replace("_", misspaced.join(" ")))
  expect (answer, drawn.group(answer).starts_with("accents"))
    == (answer, drawn.group(spaced).starts_with("accents"))
}
