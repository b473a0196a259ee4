import ./phrases { Phrase }

fn pair_up(expected: Str, given: Str, language: Language = :french) -> Pairing {
  pair_words(Phrase(expected, language).words, Phrase(given, language).words, language)
}

fn likeness(a: Str, b: Str, language: Language = :french) -> Likeness? {
  pair_up(a, b, language).pairs.first()?.likeness
}

expect likeness("élève", "ELEVE") == :same_letters
expect likeness("parlons", "parlez") == :other_ending
expect likeness("cheval", "chevaux") == :other_ending
expect likeness("vivo", "vivimos", :spanish) == :other_ending
expect likeness("книга", "книгу", :other) == :other_ending
expect likeness("maison", "maisom") == :misspelled
expect likeness("maison", "miason") == :misspelled
expect likeness("éléphant", "éléfant") == :misspelled
expect likeness("groß", "gross", :german) == :other_ligatures
expect likeness("chat", "chaise") is none
expect likeness("mon", "ton") is none
expect likeness("1984", "1985") is none
expect likeness("le", "les") is none

test "a repeated word is paired so that the order is kept" {
  pairing = pair_up("pain de mie", "de pain de mie")
  expect pairing.pairs.map(pair => pair.given) == [1, 2, 3] and pairing.extra == [0]
}

fn places(expected: Str, given: Str) -> Places? {
  places_in_order(Phrase(expected, :french).words, Phrase(given, :french).words, :french)
}

test "a word may stand for each like one that keeps the order" {
  expect places("il a parlé à Marie", "a vu Marie") == [[1, 3], [], [4]]
  expect places("il a parlé à Marie", "a parler") == [[1], [2]]
  expect places("il a parlé à Marie", "parlé a") == [[2], [3]]
  expect places("il a parlé à Marie", each("Marie a", "il il")) is none
}

type Pick = Int where 0 <= it <= 5

fn sentence(picks: [Pick]) -> Text {
  picks.map(pick => ["le", "chat", "chats", "chot", "noir", "la"][pick]).join(" ")
}

test "each word is in one pair, or else is left over" (expected: List<Pick>, given: List<Pick>) {
  Pairing { pairs, missing, extra } = pair_up(sentence(expected), sentence(given))
  expect (pairs.map(pair => pair.expected) + missing).sorted()
    == List.filled_by(expected.size, i => i)
  expect (pairs.map(pair => pair.given) + extra).sorted() == List.filled_by(given.size, i => i)
}
