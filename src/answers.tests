// Each row is a piece of an answer, and another way that a keyboard or a paste may give it.
table Piece  | usual: Str | other: Str {
  letter     | "a"        | "a"
  capital    | "É"        | "E\u{301}"
  two_marks  | "ệ"        | "e\u{302}\u{323}"
  stroke     | "ǿ"        | "ø\u{301}"
  apostrophe | "l'a"      | "l\u{2019}a"
  space      | "a b"      | "a\u{a0}\t b"
  question   | "a?"       | "a\u{202f}?"
  comma      | "a, b"     | "a ,  b"
  hyphenated | "ab"       | "a\u{ad}b"
  split_mark | "è"        | "e\u{200b}\u{300}"
  pasted     | "a"        | "\u{202a}a\u{202c}"
  isolated   | "a"        | "\u{2068}a\u{2069}"
  selected   | "a"        | "a\u{fe0f}"
}

test "tidying undoes what a keyboard does, and nothing else" (pieces: List<(Piece, Bool)>) {
  typed = pieces.map(((piece, is_usual)) => if is_usual { piece.usual } else { piece.other })
  expect tidy(" {typed.join("")}\n") == pieces.map(((piece, _)) => piece.usual).join("")
}

test "the marks that set a text's direction are invisible" {
  expect tidy("\u{202a}élève\u{202c} \u{2066}\u{61c}\u{2069}") == "élève"
}

test "the joiners that are part of Persian or Hindi spelling are kept" {
  word = each("می\u{200c}روم", "क्\u{200d}ष")
  expect tidy(word) == word
}

test "a Greek question mark is a semicolon, with or without a space before it" {
  expect tidy("τι{each("", " ")}{each(";", "\u{37e}")}") == "τι;"
}

test "an apostrophe is the same in any shape" {
  expect tidy("l{each("\u{2018}", "\u{2019}", "\u{201b}", "\u{2bc}", "\u{ff07}")}eau") == "l'eau"
}

test "texts that Unicode takes for the same are identical, whatever comes before them" {
  before = each("", "a", "a ", "a\u{200b}")
  for code in 0..0x10000 {
    c = Char.of(u32(code)) else continue
    decomposed = unicode.nfd("{c}")
    if decomposed != "{c}" { expect tidy("{before}{c}a") == tidy("{before}{decomposed}a") }
  }
}

test "whatever Unicode takes for a form of the apostrophe is one" {
  for code in 0..0x10000 {
    c = Char.of(u32(code)) else continue
    if unicode.nfkc("{c}") == "'" { expect tidy("l{c}eau") == "l'eau" }
  }
}
