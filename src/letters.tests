// How ligatures, strokes and other forms of a letter are grouped.
import unicode
import ./answers
import ./grouping { group }
import ./languages { Language }

test "a ligature that's typed as two letters is a misspelling, however short the word" {
  expect group("ma sœur", "ma soeur", :french, true) == "spelling"
  expect group("un œuf", "un oeuf", :french, true) == "spelling"
  expect group("un oeil", "un œil", :french, true) == "spelling"
  expect group("ex æquo", "ex aequo", :french, true) == "spelling"
  expect group("der Fuß", "der Fuss", :german, true) == "spelling"
  expect group("sehr süß", "sehr süss", :german, true) == "spelling"
  expect group("Fußstraße", "Fussstrasse", :german, true) == "spelling"
  expect group("groß", "gross", :other, true) == "spelling"
  expect group("œuf neuf", "neuf oeuf", :french, true) == "word_order spelling"
  expect group("un œuf", "un neuf", :french, true) == "different_words"
  expect group("un œuf", "un oeufs", :french, true) == "different_words"
}

test "wrong accents and capitals are found in a word with a ligature" {
  expect group("sehr süß", "sehr suss", :german, each(false, true)) == "accents spelling"
  expect group("Maßgröße", "Massgrosse", :german) == "accents spelling"
  expect group("un œuf", "un oéuf") == "accents spelling"
  expect group("Tee [süß und heiß]", "Tee suss", :german, true) == "accents extra_words"
  expect group("Tee [heiß und kalt]", "Tee heiss", :german, true) == "extra_words"

  expect group("œuf", each("Oeuf", "oEuf", "OEUF")) == "capitals spelling"
  expect group("Œuf", "oeuf") == "capitals spelling"
  expect group("Œuf", each("Oeuf", "OEuf")) == "spelling"
  expect group("OEUF", "ŒUF") == "spelling"
  expect group("Fuß", "FUSS", :german) == "capitals spelling"
}

// A piece of a word, as the key has it and as a student typed it.
table Piece | wanted: Str | typed: Str {
  plain     | "f"         | "f"
  letter_s  | "s"         | "s"
  digit     | "2"         | "2"
  accented  | "ü"         | "ü"
  no_accent | "é"         | "e"
  capital   | "t"         | "T"
  kept      | "œ"         | "œ"
  split_oe  | "œ"         | "oe"
  split_ae  | "æ"         | "ae"
  split_ss  | "ß"         | "ss"
  joined_oe | "oe"        | "œ"
  joined_ae | "ae"        | "æ"
  joined_ss | "ss"        | "ß"
}

test "a word is a misspelling whichever of its ligatures are split or joined" (
  before: List<Piece>,
  after: List<Piece>,
  language: Language,
  tests_accents: Bool,
) {
  ligature: Piece = each(:split_oe, :split_ae, :split_ss, :joined_oe, :joined_ae, :joined_ss)
  pieces = before.first_items(3) + [ligature] + after.first_items(3)
  key = pieces.map(piece => piece.wanted).join("")
  answer = pieces.map(piece => piece.typed).join("")

  accents = if pieces.has(:no_accent) { "accents " } else { "" }
  capitals = if pieces.has(:capital) { "capitals " } else { "" }
  expect group(key, answer, language, tests_accents) == "{accents}{capitals}spelling"
}

test "a stroke is an accent on any Latin letter" {
  expect group("ruoŧa", "ruota", :other, true) == "accents"
  expect group("łatwy", "ƚatwy", :other, true) == "accents"

  (marked, plain) =
    ("ⱥƀȼꞓđɇꞙǥħɨɉꝁꝃŀłƚⱡøᵽꝙɍŧⱦʉꞹꝟɏƶ".char_list(), "abccdefghijkkllllopqrttuuvyz".char_list())
  for at, letter in marked {
    (right, wrong) = ("x{letter}", "x{plain[at]}")
    expect group(right, wrong, :other) == "accents" and group(wrong, right, :other) == "accents"
    expect group(unicode.upper(right), unicode.upper(wrong), :other) == "accents"
    expect group(right, unicode.upper(right), :other, true) == "capitals"
  }
}

test "every mark that Unicode splits from a Latin, Greek or Cyrillic letter is an accent" {
  for code in 0xc0..0x2000 {
    if 0x530 <= code < 0x1e00 { continue }  // other scripts
    letter = Char.of(u32(code)) else continue
    [plain, _, ..] = unicode.nfd("{letter}").char_list() else continue
    if not unicode.is_letter(letter) { continue }
    expect group("x{letter}", "x{plain}", :other) == "accents"
    expect group("x{plain}", "x{letter}", :other) == "accents"
  }
}

test "the wrong form of a small letter is a misspelling, and no difference in capitals" {
  expect group("λόγος", "λόγοσ", :other) == "spelling"
  expect group("ο λόγος", "ο λόγοσ μου", :other) == "spelling extra_words"
  expect group("λόγος", "ΛΌΓΟΣ", :other) == "capitals"
}

test "an answer only differs in its capitals if it or the key has one" {
  for code in 0..0x10000 {
    letter = Char.of(u32(code)) else continue
    (key, answer) = ("x{unicode.fold_char(letter)}", "x{letter}")
    if answers.tidy(key) != answers.tidy(answer) and unicode.lower(key + answer) == key + answer {
      expect not group(key, answer, :other).contains("capitals")
    }
  }
}
