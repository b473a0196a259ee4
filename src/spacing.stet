// Keeps a misplaced space from hiding a wrong accent, or from making a right one look wrong.
//
// That takes two functions. What `mend` does can get a word charged, so it leaves alone whatever
// may be chance, such as short words and those that the answer has elsewhere too.
// `is_only_misspaced` covers those as well, since it needs every accent right and only lets off.
import ./languages { Language }
import ./phrases { Letter, Phrase, split_ligatures, Word }

// Shorter words may have each other's letters by chance, as "ella" has those of "él" and "la".
const telling_size = 4

// Cuts each word that's some of the key's run together, and joins the parts of each that was split.
// The letters and accents stay as they were written. It's none if there's nothing to mend.
pub fn mend(answer: Phrase, accepted: [Phrase], language: Language) -> Phrase? {
  if not answer.words.any(word => may_be_misspaced(word, accepted)) { return none }

  lacking = accepted.map(expected => find_lacking(answer, expected))
  var words = List<Word>(), at = 0
  while at < answer.words.size {
    parts = answer.words[at..at + (count_parts(answer, at, accepted, lacking) else 1)]
    at += parts.size
    [word] = parts else {
      words.push(word_of(parts.flat_map(part => part.letters), language))
      continue
    }

    pieces = find_pieces(word, accepted, lacking) else {
      words.push(word)
      continue
    }

    var letters = split_ligatures(word.letters)
    for piece in pieces {
      rest = letters.split_off(piece.char_count())
      words.push(word_of(replace(edit letters, rest), language))
    }
  }

  if words == answer.words { none } else { Phrase { ..answer, words } }
}

// A quick test, which spares most answers the search.
fn may_be_misspaced(word: Word, accepted: [Phrase]) -> Bool {
  not is_in_key(word, accepted) and accepted.any(expected => {
    expected.words.any(own => own.split.contains(word.split))
      or (expected.words.any(own => word.split.starts_with(own.split))
        and expected.words.any(own => word.split.ends_with(own.split)))
  })
}

fn word_of(take letters: List<Letter>, language: Language) -> Word {
  Word.of(letters, language) else panic("each word of a key has a letter")
}

// The letters of each word that `expected` has more often than the answer does. Accents count, so
// that an added "el" doesn't make up for "él".
fn find_lacking(answer: Phrase, expected: Phrase) -> Set<Text> {
  Set.of(expected.words.filter_map(own => {
    if count_of(own, answer) < count_of(own, expected) { copy own.split } else { none }
  }))
}

fn count_of(word: Word, phrase: Phrase) -> Int {
  phrase.words.count(own => own.spelled == word.spelled)
}

// How many words, from the one at `start`, are together a word of the key that the answer lacks.
// Those that are all words in their own right stay apart, so "él la" isn't "ella" with an accent.
fn count_parts(answer: Phrase, start: Int, accepted: [Phrase], lacking: [Set<Text>]) -> Int? {
  for wholes in lacking {
    for whole in wholes {
      var rest = whole[..], end = start
      while answer.words.get(end) is some(part) and rest.strip_prefix(part.split) is some(after) {
        rest = after
        end += 1
      }

      if rest.is_empty()
          and end - start > 1
          and whole.char_count() >= telling_size
          and not answer.words[start..end].all(
            part => part.is_article or is_in_key(part, accepted)
          ) {
        return end - start
      }
    }
  }

  none
}

// The letters of the key's words that `word` is made of.
fn find_pieces(word: Word, accepted: [Phrase], lacking: [Set<Text>]) -> List<Text>? {
  if is_in_key(word, accepted) { return none }

  for at, expected in accepted {
    for start, first in expected.words {
      rest = word.split.strip_prefix(first.split) else continue
      if are_two_lacking_words(first.split, rest, lacking[at]) { return [first.split, rest] }
      if find_run(word, expected.words[start..], lacking[at]) is some(run) { return run }
    }
  }

  none
}

// The two needn't be neighbors, since the answer may have moved or left out whatever the key has
// between them.
fn are_two_lacking_words(first: Str, second: Str, lacking: Set<Text>) -> Bool {
  lacking.has(first)
    and lacking.has(second)
    and max(first.char_count(), second.char_count()) >= telling_size
}

// The letters of the first few of `expected`, if together they're `word` and the answer lacks each.
// It needn't lack an article, since it may have added the same one elsewhere.
fn find_run(word: Word, expected: [Word], lacking: Set<Text>) -> List<Text>? {
  var rest = word.split[..]
  for last, own in expected {
    rest = try rest.strip_prefix(own.split)
    if not own.is_article and not lacking.has(own.split) { return none }
    if not rest.is_empty() { continue }

    pieces = expected[..=last]
    if pieces.all(piece => lacking.has(piece.split)) or is_no_accident(word, pieces) {
      return pieces.map(piece => piece.split)
    }
  }

  none
}

fn is_no_accident(word: Word, pieces: [Word]) -> Bool {
  pieces.any(piece => piece.split.char_count() >= telling_size)
    or pieces.map(piece => piece.spelled).join("") == word.spelled
}

fn is_in_key(word: Word, accepted: [Phrase]) -> Bool {
  accepted.any(expected => expected.words.any(own => own.split == word.split))
}

// Whether the word at `at` is two of the key's run together, or half of one, with all their
// accents. It may then look like a slip with wrong ones, as "ét" in "ét é" does beside "été".
pub fn is_only_misspaced(answer: Phrase, at: Int, accepted: [Phrase]) -> Bool {
  word = answer.words[at]

  // "la" may be "l'a", but it may also be "là".
  if accepted.any(expected => expected.has_twin_of(word)) { return false }
  accepted.any(
    expected => expected.has_halves_of(word) or expected.words.any(own => {
      (answer.words.get(at - 1) is some(before) and own.joins(before, word))
        or (answer.words.get(at + 1) is some(after) and own.joins(word, after))
    })
  )
}
