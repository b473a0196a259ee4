// Puts an answer's spaces where the key has them, so that a misplaced one can't hide an accent.
import ./languages { Language }
import ./phrases { Letter, Phrase, split_ligatures, Word }

// Shorter words may have each other's letters by chance, as "ella" has those of "él" and "la".
const telling_size = 4

// Cuts each word that's some of the key's run together, and joins the parts of each that was split.
// The letters and accents stay as they were written. It's none if there's nothing to mend.
pub fn mend(answer: Phrase, accepted: [Phrase], language: Language) -> Phrase? {
  if not answer.words.any(word => may_be_misspaced(word, accepted)) { return none }

  lacking = accepted.map(expected => find_lacking(answer, expected))
  var words = List<Word>(), at = 0
  while at < answer.words.size {
    parts = answer.words[at..at + (count_parts(answer, at, accepted, lacking) else 1)]
    at += parts.size
    [word] = parts else {
      words.push(word_of(parts.flat_map(part => part.letters), language))
      continue
    }

    pieces = find_pieces(word, accepted, lacking) else {
      words.push(word)
      continue
    }

    var letters = split_ligatures(word.letters)
    for piece in pieces {
      rest = letters.split_off(piece.char_count())
      words.push(word_of(replace(edit letters, rest), language))
    }
  }

  if words == answer.words { none } else { Phrase { ..answer, words } }
}

// A quick test, which spares most answers the search.
fn may_be_misspaced(word: Word, accepted: [Phrase]) -> Bool {
  not is_in_key(word, accepted) and accepted.any(expected => {
    expected.words.any(own => own.split.contains(word.split))
      or (expected.words.any(own => word.split.starts_with(own.split))
        and expected.words.any(own => word.split.ends_with(own.split)))
  })
}

fn word_of(take letters: List<Letter>, language: Language) -> Word {
  Word.of(letters, language) else panic("each word of a key has a letter")
}

// The letters of each word that `expected` has more often than the answer does. Accents count, so
// that an added "el" doesn't make up for "él".
fn find_lacking(answer: Phrase, expected: Phrase) -> Set<Text> {
  Set.of(expected.words.filter_map(own => {
    if count_of(own, answer) < count_of(own, expected) { copy own.split } else { none }
  }))
}

fn count_of(word: Word, phrase: Phrase) -> Int {
  phrase.words.count(own => own.spelled == word.spelled)
}

// How many words, from the one at `start`, are together a word of the key that the answer lacks.
// Those that are all words in their own right stay apart, so "él la" isn't "ella" with an accent.
fn count_parts(answer: Phrase, start: Int, accepted: [Phrase], lacking: [Set<Text>]) -> Int? {
  for wholes in lacking {
    for whole in wholes {
      var rest = whole[..], end = start
      while answer.words.get(end) is some(part) and rest.strip_prefix(part.split) is some(after) {
        rest = after
        end += 1
      }

      if rest.is_empty()
          and end - start > 1
          and whole.char_count() >= telling_size
          and not answer.words[start..end].all(
            part => part.is_article or is_in_key(part, accepted)
          ) {
        return end - start
      }
    }
  }

  none
}

// The letters of the words that `word` is made of, if the answer lacks each of them. It needn't
// lack an article, since it may have added the same one elsewhere.
fn find_pieces(word: Word, accepted: [Phrase], lacking: [Set<Text>]) -> List<Text>? {
  if is_in_key(word, accepted) { return none }

  for at, expected in accepted {
    for start in 0..expected.words.size {
      var rest = word.split[..]
      for last in start..expected.words.size {
        own = expected.words[last]
        rest = rest.strip_prefix(own.split) else break
        is_lacking = lacking[at].has(own.split)
        if not is_lacking and not own.is_article { break }
        if rest.is_empty() {
          pieces = expected.words[start..=last]
          if pieces.all(piece => lacking[at].has(piece.split)) or is_no_accident(word, pieces) {
            return pieces.map(piece => piece.split)
          }
        }

        // The answer may have moved or left out whatever the key has between two words.
        if last == start
            and is_lacking
            and lacking[at].has(rest)
            and max(own.split.char_count(), rest.char_count()) >= telling_size {
          return [own.split, rest]
        }
      }
    }
  }

  none
}

fn is_no_accident(word: Word, pieces: [Word]) -> Bool {
  pieces.any(piece => piece.split.char_count() >= telling_size)
    or pieces.map(piece => piece.spelled).join("") == word.spelled
}

fn is_in_key(word: Word, accepted: [Phrase]) -> Bool {
  accepted.any(expected => expected.words.any(own => own.split == word.split))
}
