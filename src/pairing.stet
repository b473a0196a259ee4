// Decides which word of an answer stands for which word of an accepted one.
import ./languages { Language }
import ./phrases { Letter, Word }

pub type Likeness = same_letters | other_ligatures | other_ending | misspelled

// `expected` and `given` are positions in the two lists of words.
pub data Pair { expected: Int, given: Int, likeness: Likeness }

// The pairs are in the order of the expected words, and the rest are the words with no partner.
pub data Pairing { pairs: List<Pair>, missing: List<Int>, extra: List<Int> }

pub fn pair_words(expected: [Word], given: [Word], language: Language) -> Pairing {
  var pairing = in_same_order(expected, given)

  // The closest likeness goes first, so that a misspelling can't take another word's partner.
  for likeness in Likeness.all {
    // Each likeness takes a search of every pair of words, and most phrases have no ligature.
    if likeness is :other_ligatures and not has_ligature(expected) and not has_ligature(given) {
      continue
    }

    var still_missing = List<Int>()
    for at in pairing.missing {
      found =
        pairing.extra.find_where(other => is_like(expected[at], given[other], likeness, language))
      if found is some(position) {
        pairing.pairs.push(Pair { expected: at, given: pairing.extra.remove(position), likeness })
      } else {
        still_missing.push(at)
      }
    }

    pairing.missing = still_missing
  }

  pairing.pairs.sort_by(pair => pair.expected)
  pairing
}

fn has_ligature(words: [Word]) -> Bool { words.any(word => word.split != word.bare) }

// Pairs the longest common subsequence, so that a repeated word isn't mistaken for one that moved.
fn in_same_order(expected: [Word], given: [Word]) -> Pairing {
  width = given.size + 1
  var longest = List.filled((expected.size + 1) * width, 0)
  for e in reverse 0..expected.size {
    for g in reverse 0..given.size {
      longest[e * width + g] = if expected[e].bare == given[g].bare {
        longest[(e + 1) * width + g + 1] + 1
      } else {
        max(longest[(e + 1) * width + g], longest[e * width + g + 1])
      }
    }
  }

  var pairing = Pairing { pairs: [], missing: [], extra: [] }, e = 0, g = 0
  while e < expected.size and g < given.size {
    if expected[e].bare == given[g].bare {
      pairing.pairs.push(Pair { expected: e, given: g, likeness: :same_letters })
      e += 1
      g += 1
    } else if longest[(e + 1) * width + g] >= longest[e * width + g + 1] {
      pairing.missing.push(e)
      e += 1
    } else {
      pairing.extra.push(g)
      g += 1
    }
  }

  for at in e..expected.size { pairing.missing.push(at) }
  for at in g..given.size { pairing.extra.push(at) }
  pairing
}

// For each given word, the positions of the expected words that it may stand for.
pub type Places = List<List<Int>>

// `pair_words` takes any one of several like words. This has all that keep the words in order,
// passing over any that's like none. It's none if some word was moved or repeated.
pub fn places_in_order(expected: [Word], given: [Word], language: Language) -> Places? {
  var places: Places = List.filled(given.size, []), earliest = 0
  for at, word in given {
    for position, own in expected {
      if are_alike(own, word, language) { places[at].push(position) }
    }

    if places[at].is_empty() { continue }
    places[at].retain(position => position >= earliest)
    earliest = (try places[at].first()) + 1
  }

  var end = expected.size
  for at in reverse 0..given.size {
    places[at].retain(position => position < end)
    if places[at].last() is some(latest) { end = latest }
  }

  places
}

pub fn are_alike(a: Word, b: Word, language: Language) -> Bool {
  Likeness.all.any(likeness => is_like(a, b, likeness, language))
}

pub fn is_like(a: Word, b: Word, likeness: Likeness, language: Language) -> Bool {
  match likeness {
    :same_letters => a.bare == b.bare
    :other_ligatures => a.split == b.split
    :other_ending => share_a_stem(a, b, language) and can_vary(a) and can_vary(b)
    :misspelled => is_one_slip_apart(a.letters, b.letters) and can_vary(a) and can_vary(b)
  }
}

// "les" isn't "le" with an ending, and 1985 isn't a misspelling of 1984.
fn can_vary(word: Word) -> Bool {
  not word.is_article and not word.bare.bytes.any(byte => byte.is_digit())
}

fn share_a_stem(a: Word, b: Word, language: Language) -> Bool {
  var stem_bytes = 0
  for at in 0..common_start(a.letters, b.letters) {
    stem_bytes += a.letters[at].base.utf8_size()
    if at >= 1
        and language.is_ending(a.bare[stem_bytes..])
        and language.is_ending(b.bare[stem_bytes..]) {
      return true
    }
  }

  false
}

// A slip is one letter that's wrong, added or left out, two that are swapped, or two in place of
// one, as with "ph" for "f". In a short word, that makes another word.
fn is_one_slip_apart(a: [Letter], b: [Letter]) -> Bool {
  longer = max(a.size, b.size)
  (start, end) = common_ends(a, b)
  match (a.size - start - end, b.size - start - end) {
    (0, 1) | (1, 0) | (1, 1) => longer >= 4
    (2, 2) =>
      longer >= 4 and a[start].base == b[start + 1].base and a[start + 1].base == b[start].base
    (1, 2) | (2, 1) => longer >= 5
    else => false
  }
}

// Returns how many letters the two share at their start, and how many others at their end, without
// regard to accents or case.
pub fn common_ends(a: [Letter], b: [Letter]) -> (Int, Int) {
  start = common_start(a, b)
  var end = 0
  while start + end < min(a.size, b.size) and a[a.size - 1 - end].base == b[b.size - 1 - end].base {
    end += 1
  }

  (start, end)
}

fn common_start(a: [Letter], b: [Letter]) -> Int {
  var start = 0
  while start < min(a.size, b.size) and a[start].base == b[start].base { start += 1 }
  start
}
