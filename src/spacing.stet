// Puts an answer's spaces where the key has them, so that a misplaced one can't hide an accent.
import ./languages { Language }
import ./phrases { Letter, Phrase, split_ligatures, Word }

// Shorter words may have each other's letters by chance, as "ella" has those of "él" and "la".
const telling_size = 4

// Cuts each word that's some of the key's run together, and joins the parts of each that was split.
// The letters and accents stay as they were written. It's none if there's nothing to mend.
pub fn mend(answer: Phrase, accepted: [Phrase], language: Language) -> Phrase? {
  var words = List<Word>(), at = 0
  while at < answer.words.size {
    parts = answer.words[at..at + (count_parts(answer, at, accepted) else 1)]
    at += parts.size
    [word] = parts else {
      words.push(word_of(parts.flat_map(part => part.letters), language))
      continue
    }

    pieces = find_pieces(word, answer, accepted) else {
      words.push(word)
      continue
    }

    var letters = split_ligatures(word.letters)
    for piece in pieces {
      rest = letters.split_off(piece.char_count())
      words.push(word_of(replace(edit letters, rest), language))
    }
  }

  if words == answer.words { none } else { Phrase { ..answer, words } }
}

fn word_of(take letters: List<Letter>, language: Language) -> Word {
  Word.of(letters, language) else panic("each word of a key has a letter")
}

// How many words, from the one at `start`, are together a word of the key.
fn count_parts(answer: Phrase, start: Int, accepted: [Phrase]) -> Int? {
  for expected in accepted {
    for own in expected.words {
      var rest = own.split[..], end = start
      while answer.words.get(end) is some(part) and rest.strip_prefix(part.split) is some(after) {
        rest = after
        end += 1
      }

      if rest.is_empty()
          and end - start > 1
          and own.letters.size >= telling_size
          and lacks(answer, expected, own)
          and not answer.words[start..end].all(part => is_in_key(part, accepted)) {
        return end - start
      }
    }
  }

  none
}

// The letters of the key's words that `word` is made of.
fn find_pieces(word: Word, answer: Phrase, accepted: [Phrase]) -> List<Text>? {
  if is_in_key(word, accepted) { return none }

  for expected in accepted {
    for start in 0..expected.words.size {
      var rest = word.split[..], pieces = List<Text>()
      for own in expected.words[start..] {
        rest = rest.strip_prefix(own.split) else break
        if not lacks(answer, expected, own) { break }
        pieces.push(own.split)
        if rest.is_empty() { return pieces }

        // The answer may have moved or left out whatever the key has between the two.
        if max(own.letters.size, rest.char_count()) >= telling_size
            and expected.words.any(
              other => other.split == rest and lacks(answer, expected, other)
            ) {
          return pieces + [rest]
        }
      }
    }
  }

  none
}

fn is_in_key(word: Word, accepted: [Phrase]) -> Bool {
  accepted.any(expected => expected.words.any(own => own.split == word.split))
}

// Whether the answer has fewer words with the letters of `own` than `expected` has.
fn lacks(answer: Phrase, expected: Phrase, own: Word) -> Bool {
  answer.words.count(word => word.split == own.split)
    < expected.words.count(word => word.split == own.split)
}
