// An answer taken apart into words, letters and accents, so that it can be compared with another.
import unicode
import ./languages { Language }

// `base` is in lower case, and `written` is the same letter in the student's case. Neither has an
// accent.
pub data Letter { base: Char, written: Char, accents: Text = "" }

// A word ends at a space or at any punctuation, so "l'école" has two.
pub data Word {
  letters: List<Letter>,
  bare: Text,            // its base letters
  split: Text,           // the same, with two letters for each ligature
  spelled: Text,         // `split`, with its accents
  accented: List<Text>,  // just the letters that have accents, sorted
  is_article: Bool,
}

pub data Phrase {
  words: List<Word>,
  bare: Text,         // every word's base letters, run together
  spelled: Text,      // the same, with their accents
  layout: Text,       // the text with an x for each letter
  punctuation: Text,  // without spaces, or an article's own apostrophe
}

pub fn Phrase.new(text: Str, language: Language) -> Phrase {
  var words = List<Word>(), letters = List<Letter>(), layout = ""
  for c in unicode.nfd(text).chars {
    if is_accent(c) and edit letters.last() is some(letter) {
      letter.accents.push_char(c)
    } else if is_in_word(c) {
      letters.push(Letter(c))
      layout.push('x')
    } else {
      layout.push_char(c)
      if Word.of(replace(edit letters, []), language) is some(ended) { words.push(ended) }
    }
  }

  if Word.of(letters, language) is some(last) { words.push(last) }
  Phrase.of(words, layout)
}

// `layout` has a run of x for each of the words.
pub fn Phrase.of(take words: List<Word>, take layout: Text) -> Phrase {
  var punctuation = "", begun = 0, is_after_letter = false
  for c in layout.chars {
    if c == 'x' and not is_after_letter { begun += 1 }
    is_elision = c == '\'' and is_after_letter and words[begun - 1].is_article
    if c is not 'x' | ' ' and not is_elision { punctuation.push_char(c) }
    is_after_letter = c == 'x'
  }

  Phrase {
    bare: words.map(word => word.bare).join(""),
    spelled: words.map(word => spell(word.letters)).join(""),
    words,
    layout,
    punctuation,
  }
}

// Two answers differ only in accents just if this makes them the same.
pub fn without_accents(text: Str) -> Text {
  var plain = "", is_after_letter = false
  for c in unicode.nfd(text).chars {
    if is_accent(c) and is_after_letter { continue }
    is_after_letter = is_in_word(c)
    plain.push_char(Letter(c).written)
  }

  plain
}

pub fn Phrase.letters(self) -> List<Letter> { @words.flat_map(word => word.letters) }

pub fn Phrase.has_word(self, word: Word) -> Bool { @words.any(own => own.spelled == word.spelled) }

pub fn Phrase.has_twin_of(self, word: Word) -> Bool { @words.any(own => own.is_twin_of(word)) }

// Whether the two have the same letters and other accents.
pub fn Word.is_twin_of(self, other: Word) -> Bool {
  @split == other.split and @spelled != other.spelled
}

// Whether `word` is two of its words, run together.
pub fn Phrase.has_halves_of(self, word: Word) -> Bool {
  for at in 1..@words.size {
    if word.joins(@words[at - 1], @words[at]) { return true }
  }

  false
}

pub fn Word.joins(self, first: Word, second: Word) -> Bool {
  @spelled.strip_prefix(first.spelled) is some(rest) and rest == second.spelled
}

fn accented_letters(letters: [Letter]) -> List<Text> {
  letters.filter(letter => letter.accents != "").map(letter => "{letter.base}{letter.accents}")
}

pub fn Word.of(take letters: List<Letter>, language: Language) -> Word? {
  if letters.is_empty() { return none }
  split = split_ligatures(letters)
  spelled = spell(split)
  is_article = language.is_article(spelled)
  accented = accented_letters(letters).sorted()
  Word { bare: bases(letters), split: bases(split), spelled, accented, is_article, letters }
}

table Ligature | joined: Char | first: Char | second: Char {
  oe           | 'œ'          | 'o'         | 'e'
  ae           | 'æ'          | 'a'         | 'e'
  ss           | 'ß'          | 's'         | 's'
}

// "Œ" may be typed as "OE" or "Oe", so all three come out as "Oe".
pub fn split_ligatures(letters: [Letter]) -> List<Letter> {
  var split = List<Letter>()
  for letter in letters {
    if Ligature.all.first_where(each => each.joined == letter.base) is some(ligature) {
      first = ligature.first
      written = if letter.is_capital() { unicode.upper_char(first) } else { first }
      split.push(Letter { ..letter, base: first, written })
      split.push(Letter(ligature.second))
    } else if split.last() is some(previous)
        and previous.is_capital()
        and Ligature.all.any(each => each.first == previous.base and each.second == letter.base) {
      split.push(Letter { ..letter, written: letter.base })
    } else {
      split.push(letter)
    }
  }

  split
}

fn Letter.is_capital(self) -> Bool { @written != @base }

fn bases(letters: [Letter]) -> Text {
  var bare = ""
  for letter in letters { bare.push_char(letter.base) }
  bare
}

fn spell(letters: [Letter]) -> Text {
  var spelled = ""
  for letter in letters {
    spelled.push_char(letter.base)
    spelled.add(letter.accents)
  }

  spelled
}

// Unicode doesn't split a stroke from its letter, but a teacher counts it as an accent. A letter
// may have several kinds of stroke, so the whole letter stands for its kind.
fn Letter.new(c: Char) -> Letter {
  small = unicode.fold_char(c)
  base = without_stroke(small) else return Letter { base: small, written: c }
  written = if c == small { base } else { unicode.upper_char(base) }
  Letter { base, written, accents: "{small}" }
}

fn without_stroke(small: Char) -> Char? {
  match small {
    'ⱥ' => 'a'
    'ƀ' => 'b'
    'ȼ' | 'ꞓ' => 'c'
    'đ' => 'd'
    'ɇ' => 'e'
    'ꞙ' => 'f'
    'ǥ' => 'g'
    'ħ' => 'h'
    'ɨ' => 'i'
    'ɉ' => 'j'
    'ꝁ' | 'ꝃ' => 'k'
    'ŀ' | 'ł' | 'ƚ' | 'ⱡ' => 'l'
    'ø' => 'o'
    'ᵽ' => 'p'
    'ꝙ' => 'q'
    'ɍ' => 'r'
    'ŧ' | 'ⱦ' => 't'
    'ʉ' | 'ꞹ' => 'u'
    'ꝟ' => 'v'
    'ɏ' => 'y'
    'ƶ' => 'z'
    else => none
  }
}

fn is_accent(c: Char) -> Bool { unicode.category(c) is :nonspacing_mark }

fn is_in_word(c: Char) -> Bool {
  unicode.is_letter(c) or unicode.is_digit(c) or unicode.category(c) is :spacing_mark
}
