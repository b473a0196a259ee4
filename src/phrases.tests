test "a phrase is taken apart into words, accents and punctuation" {
  phrase = Phrase("L'élève, c'est moi!", :french)
  expect phrase.words.map(word => word.bare) == ["l", "eleve", "c", "est", "moi"]
  expect phrase.words.map(word => word.is_article) == [true, false, false, false, false]
  expect phrase.bare == "lelevecestmoi"
  expect phrase.words[1].accented == ["e\u{300}", "e\u{301}"]
  expect phrase.layout == "x'xxxxx, x'xxx xxx!"
  expect phrase.punctuation == ",'!"
}

test "a word that only looks like an article without its accent isn't one" {
  expect Phrase("El él", :spanish).words.map(word => word.is_article) == [true, false]
}

test "tildes, cedillas, umlauts and strokes are accents" {
  phrase = Phrase("ñçüŁø", :other)
  expect phrase.bare == "nculo" and phrase.words[0].accented.size == 5
}

test "an accent with no letter is punctuation" {
  phrase = Phrase("\u{301}", :french)
  expect phrase.words.is_empty() and phrase.punctuation == "\u{301}"
}

expect without_accents("L'Élève, ça  va?") == "L'Eleve, ca  va?"
expect without_accents("Łódź œ \u{301}") == "Lodz œ \u{301}"
