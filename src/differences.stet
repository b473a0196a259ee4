// The kinds of difference between an answer and the key, which decide the answer's group.
import unicode
import ./languages { Language }
import ./pairing { Pair, Pairing }
import ./phrases { Letter, Phrase, split_ligatures, Word }

// `distance` is how far one such difference takes an answer from an accepted one.
pub table Kind    | distance: Int {
  accents         | 2
  capitals        | 1
  punctuation     | 1
  articles        | 5
  word_order      | 4
  endings         | 6
  spelling        | 7
  missing_words   | 11
  extra_words     | 11
  different_words | 10
}

// The kinds that a group's answers have, once each and in the order above. Rulings are saved under
// their groups, so the kinds have to stay in that order.
pub type Group = List<Kind> where it.size > 0

pub fn group_of(kinds: [Kind]) -> Group? { Group.of(Kind.all.filter(kind => kinds.has(kind))) }

// `nearest` is a position among the accepted answers.
pub data Comparison { nearest: Int, group: Group }

// How an answer differs from one accepted answer. `kinds` has a kind each time that it's found.
data Contrast { kinds: List<Kind>, pairs: List<Pair> }

// Compares an answer that isn't accepted with the nearest one that is, or the first if there's a
// tie. One from which it has different words is farther than any other.
pub fn compare(
  answer: Phrase,
  accepted: [Phrase],
  language: Language,
  tests_accents: Bool,
) -> Comparison {
  require accepted.size > 0
  claim if tests_accents and not has_accents_of_key(answer, accepted) { result.group.has(:accents) }
  claim if tests_accents and miswrites_a_word(answer, accepted) { result.group.has(:accents) }
  claim if tests_accents and only_adds_or_omits(answer, accepted, language) {
    not result.group.has(:accents)
  }

  claim result.group.has(:different_words)
    == every expected in accepted { has_different_words(expected, answer, language) }
  claim 0 <= result.nearest < accepted.size
  claim result.group.has(:different_words)
    == has_different_words(accepted[result.nearest], answer, language)

  found = accepted.map(expected => contrast(expected, answer, language))
  nearest = found.find_min_by(
    each => (each.kinds.has(:different_words), each.kinds.sum(kind => kind.distance))
  ) else panic("a key accepts some answer")

  // Wrong answers share one group, whatever their capitals or commas.
  var kinds: List<Kind> = if found[nearest].kinds.has(:different_words) {
    [:different_words]
  } else {
    copy found[nearest].kinds
  }

  // The accented letters are counted too, so a wrong accent can't hide in a word with no partner.
  if tests_accents
      and (found[nearest].kinds.has(:accents)
        or not has_accents_of_key(answer, accepted)
        or not has_accents_of_nearest(answer, accepted, found, nearest)
        or misaccents_a_paired_word(answer, accepted, found)
        or misaccents_a_key_word(answer, accepted)
        or misplaces_an_accent(answer, accepted, language)) {
    kinds.push(:accents)
  }

  Comparison { nearest, group: group_of(kinds) else panic("the answer isn't an accepted one") }
}

// The answer has a word of the key, with accents that the key never gives it. An article doesn't
// count, since "el" is a word in its own right.
pub spec fn miswrites_a_word(answer: Phrase, accepted: [Phrase]) -> Bool {
  any word in answer.words {
    not word.is_article
      and (any expected in accepted {
        any own in expected.words { own.split == word.split }
      })
      and every expected in accepted {
        every own in expected.words { own.spelled != word.spelled }
      }
  }
}

// Each of the answer's words is written just as the key's words that it's like, if there are any.
// The answer hasn't the letters of an accepted one, in which words may be split in other places.
spec fn only_adds_or_omits(answer: Phrase, accepted: [Phrase], language: Language) -> Bool {
  every expected in accepted {
    expected.bare != answer.bare and every own in expected.words {
      every word in answer.words {
        if pairing.are_alike(own, word, language) { own.spelled == word.spelled }
      }
    }
  }
}

spec fn has_different_words(expected: Phrase, answer: Phrase, language: Language) -> Bool {
  contrast(expected, answer, language).kinds.has(:different_words)
}

// A key that accepts more never moves an answer into a group with different words. This is only
// here to be proved, and isn't a `proof fn` since `compare` panics on an accepted answer.
pub fn a_wider_key_keeps_near_misses(
  answer: Phrase,
  narrow: [Phrase],
  wide: [Phrase],
  language: Language,
  tests_accents: Bool,
) -> Bool {
  require narrow.size > 0 and wide.size > 0
  proved require every expected in narrow {
    any other in wide { identical(other, expected) }
  }

  claim result

  before = compare(answer, narrow, language, tests_accents).group
  after = compare(answer, wide, language, tests_accents).group
  before.has(:different_words) or not after.has(:different_words)
}

// An answer with the letters of an accepted one needs each accent in its place. Any other needs the
// same accented letters as an accepted one.
pub fn has_accents_of_key(answer: Phrase, accepted: [Phrase]) -> Bool {
  claim if result {
    any expected in accepted {
      expected.spelled == answer.spelled or expected.accented == answer.accented
    }
  }

  claim if result and any expected in accepted { expected.bare == answer.bare } {
    any expected in accepted { expected.spelled == answer.spelled }
  }

  if accepted.any(expected => expected.bare == answer.bare) {
    return accepted.any(expected => expected.spelled == answer.spelled)
  }

  accepted.any(expected => expected.accented == answer.accented)
}

// Whether the answer has the accented letters of the nearest accepted one, apart from those in
// optional words that it leaves out. Without those words, the nearest is another accepted answer,
// which pairs up just as many.
fn has_accents_of_nearest(
  answer: Phrase,
  accepted: [Phrase],
  found: [Contrast],
  nearest: Int,
) -> Bool {
  if answer.accented == accepted[nearest].accented { return true }
  for at, shorter in accepted {
    if shorter.accented == answer.accented
        and found[at].pairs.size == found[nearest].pairs.size
        and shorter.words.all(word => accepted[nearest].has_word(word)) {
      return true
    }
  }

  false
}

// Whether one of the answer's words stands for a word of the key, but never for one that has its
// accents. That word needn't be in the nearest accepted answer. A partner with the same letters
// counts for more than one that's only like it.
fn misaccents_a_paired_word(answer: Phrase, accepted: [Phrase], found: [Contrast]) -> Bool {
  var fits = List.filled(answer.words.size, Fit.no_partner)
  for at, expected in accepted {
    for pair in found[at].pairs {
      fit = Fit.of(expected.words[pair.expected], answer.words[pair.given])
      if Int(fit) > Int(fits[pair.given]) { fits[pair.given] = fit }
    }
  }

  fits.has(:slip_and_accents) or fits.has(:other_accents)
}

// From the weakest sign of which word a student meant to the strongest.
type Fit = no_partner | slip_and_accents | slip | other_accents | same

fn Fit.of(wanted: Word, given: Word) -> Fit {
  if wanted.spelled == given.spelled { return :same }
  if wanted.split == given.split { return :other_accents }

  var kinds = List<Kind>()
  add_letter_differences(edit kinds, wanted.letters, given.letters)
  if kinds.has(:accents) { :slip_and_accents } else { :slip }
}

// This finds a word that has no partner too, as when the answer has it twice.
fn misaccents_a_key_word(answer: Phrase, accepted: [Phrase]) -> Bool {
  claim if miswrites_a_word(answer, accepted) { result }

  answer.words.any(word => {
    not word.is_article
      and accepted.any(expected => expected.has_twin_of(word))
      and not accepted.any(expected => expected.has_word(word))
  })
}

// Where a key has both "tú" and "tu", an answer in another order may have them paired either way.
// So each is also compared with those that the key has beside the same neighbor.
fn misplaces_an_accent(answer: Phrase, accepted: [Phrase], language: Language) -> Bool {
  for at, word in answer.words {
    if not accepted.any(expected => expected.has_twin_of(word)) { continue }
    for side in [-1, 1] {
      neighbor = answer.words.get(at + side) else continue
      var spellings = Set<Text>()
      for expected in accepted {
        for position, own in expected.words {
          if own.split == word.split
              and expected.words.get(position + side) is some(beside)
              and pairing.are_alike(beside, neighbor, language) {
            spellings.add(own.spelled)
          }
        }
      }

      if not spellings.is_empty() and not spellings.has(word.spelled) { return true }
    }
  }

  false
}

fn contrast(expected: Phrase, answer: Phrase, language: Language) -> Contrast {
  if answer.words.is_empty() { return Contrast { kinds: [:different_words], pairs: [] } }

  paired = pairing.pair_words(expected.words, answer.words, language)
  var kinds = List<Kind>()
  if expected.bare == answer.bare {
    // The words may be split in other places, as in "dont" and "don't".
    add_letter_differences(edit kinds, expected.letters(), answer.letters())
    if expected.layout != answer.layout { kinds.push(:punctuation) }
  } else {
    add_word_differences(edit kinds, expected.words, answer.words, paired)
    if expected.punctuation != answer.punctuation { kinds.push(:punctuation) }
  }

  Contrast { kinds, pairs: take paired.pairs }
}

fn add_word_differences(edit kinds: List<Kind>, expected: [Word], given: [Word], paired: Pairing) {
  for pair in paired.pairs {
    (a, b) = (expected[pair.expected].letters, given[pair.given].letters)
    if pair.likeness is :other_ligatures {
      add_letter_differences(edit kinds, split_ligatures(a), split_ligatures(b))
    } else {
      add_letter_differences(edit kinds, a, b)
    }

    match pair.likeness {
      :same_letters => {}
      :other_ending => kinds.push(:endings)
      :other_ligatures | :misspelled => kinds.push(:spelling)
    }
  }

  main_pairs = paired.pairs.filter(pair => not expected[pair.expected].is_article)
  if not is_in_order(main_pairs) {
    kinds.push(:word_order)
  } else if not is_in_order(paired.pairs) {
    kinds.push(:articles)
  }

  missing = paired.missing.count(at => not expected[at].is_article)
  extra = paired.extra.count(at => not given[at].is_article)
  kinds.grow_by(max(paired.missing.size - missing, paired.extra.size - extra), :articles)

  shares_nothing = main_pairs.is_empty() and (missing > 0 or paired.pairs.is_empty())
  if shares_nothing or (missing > 0 and extra > 0) {
    kinds.grow_by(max(missing, extra), :different_words)
  } else {
    kinds.grow_by(missing, :missing_words)
    kinds.grow_by(extra, :extra_words)
  }
}

fn is_in_order(pairs: [Pair]) -> Bool { pairs.map(pair => pair.given).is_sorted() }

// Compares the letters that the two have in common.
fn add_letter_differences(edit kinds: List<Kind>, a: [Letter], b: [Letter]) {
  (start, end) = pairing.common_ends(a, b)
  var other_accents = false, other_case = false, other_form = false
  for at in 0..start + end {
    (in_a, in_b) = if at < start {
      (at, at)
    } else {
      (a.size - 1 - at + start, b.size - 1 - at + start)
    }

    if a[in_a].accents != b[in_b].accents { other_accents = true }
    (wanted, given) = (a[in_a].written, b[in_b].written)
    if wanted == given { continue }

    // A small letter may have two forms, such as σ and ς.
    if unicode.is_lower(wanted) and unicode.is_lower(given) {
      other_form = true
    } else {
      other_case = true
    }
  }

  if other_accents { kinds.push(:accents) }
  if other_case { kinds.push(:capitals) }
  if other_form { kinds.push(:spelling) }
}
