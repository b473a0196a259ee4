// When two answers count as identical.
import unicode

// Removes the differences that come from a keyboard and not from the student: how an accent is
// encoded, the shape of an apostrophe, invisible characters and spare spaces. Accents, capitals and
// punctuation are kept, since those are for an instructor to rule on.
pub fn tidy(written: Str) -> Text {
  var visible = ""
  for c in written.chars {
    match c {
      '\u{2018}' | '\u{2019}' | '\u{201b}' | '\u{2bc}' | '\u{ff07}' => visible.push('\'')
      // These two joiners change how a word is spelled in some scripts.
      '\u{200c}' | '\u{200d}' => visible.push_char(c)
      else => if not unicode.is_default_ignorable(c) { visible.push_char(c) }
    }
  }

  var spaced = ""
  for word in unicode.words(unicode.nfc(visible)) {
    if not spaced.is_empty() and word[0] is not '.' | ',' | ';' | ':' | '!' | '?' {
      spaced.push(' ')
    }

    spaced.add(word)
  }

  spaced
}

expect tidy("  l\u{2019}e\u{301}cole\u{a0}\t est\u{200b} là ! ") == "l'école est là!"
expect tidy(" \n\u{feff}") == ""
expect tidy("Élève.") == "Élève."

test "tidying twice changes nothing more" (written: Text) {
  expect tidy(tidy(written)) == tidy(written)
}
