// The kinds of difference between an answer and the key, which decide the answer's group.
import unicode
import ./languages { Language }
import ./pairing { Pair, Pairing, Places }
import ./phrases { Letter, Phrase, split_ligatures, Word }
import ./spacing
import ./twins

part accents, meant, unclear_words

// `distance` is how far one such difference takes an answer from an accepted one.
pub table Kind    | distance: Int {
  accents         | 2
  capitals        | 1
  punctuation     | 1
  articles        | 5
  word_order      | 4
  endings         | 6
  spelling        | 7
  missing_words   | 11
  extra_words     | 11
  different_words | 10
}

// The kinds that a group's answers have, once each and in the order above. Rulings are saved under
// their groups, so the kinds have to stay in that order.
pub type Group = List<Kind> where it.size > 0

pub fn group_of(kinds: [Kind]) -> Group? {
  claim if result is some(group) { is_canonical(group) }

  Group.of(Kind.all.filter(kind => kinds.has(kind)))
}

// It has each of its kinds once, in order. A saved type can't be narrowed, or `Group` would say so.
pub spec fn is_canonical(group: Group) -> Bool {
  opaque

  group == Kind.all.filter(kind => group.has(kind))
}

// `nearest` is a position among the accepted answers.
pub data Comparison { nearest: Int, group: Group }

// How an answer differs from one accepted answer. `kinds` has a kind each time that it's found.
data Contrast { kinds: List<Kind>, pairs: List<Pair> }

fn Contrast.has_partner(self, at: Int) -> Bool { @pairs.any(pair => pair.given == at) }

fn Contrast.has_different_words(self) -> Bool { @kinds.has(:different_words) }

fn Contrast.distance(self) -> (Bool, Int) {
  (@has_different_words(), @kinds.sum(kind => kind.distance))
}

// An answer, and its contrast with each one that the key accepts.
data Analysis { answer: Phrase, accepted: [Phrase], language: Language, contrasts: List<Contrast> }

fn Analysis.new(take answer: Phrase, accepted: [Phrase], language: Language) -> Analysis {
  contrasts = accepted.map(expected => contrast(expected, answer, language))
  Analysis { answer, accepted, language, contrasts }
}

fn Analysis.accepted_positions(self) -> List<Int> { List.filled_by(@accepted.size, i => i) }

fn Analysis.nearest(self) -> Int {
  @contrasts.find_min_by(each => each.distance()) else panic("a key accepts some answer")
}

// Each contrast is that of the answer as it now stands.
spec fn Analysis.is_current(self) -> Bool {
  @contrasts.size == @accepted.size
    and every at, expected in @accepted { @contrasts[at] == contrast(expected, @answer, @language) }
}

// Compares an answer that isn't accepted with the nearest one that is, or the first if there's a
// tie. One from which it has different words is farther than any other.
pub fn compare(
  take answer: Phrase,
  accepted: [Phrase],
  language: Language,
  tests_accents: Bool,
) -> Comparison {
  require accepted.size > 0
  claim if tests_accents
      and not has_accents_of_key(mended(answer, accepted, language), accepted, language) {
    result.group.has(:accents)
  }

  claim if tests_accents and miswrites_a_word(answer, accepted) { result.group.has(:accents) }
  claim if tests_accents and miswrites_a_word(mended(answer, accepted, language), accepted) {
    result.group.has(:accents)
  }

  claim if tests_accents
      and only_adds_or_omits(answer, accepted, language)
      and spacing.mend(answer, accepted, language) is none {
    not result.group.has(:accents)
  }

  claim result.group.has(:different_words)
    == every expected in accepted { has_different_words(expected, answer, language) }
  claim 0 <= result.nearest < accepted.size
  claim result.group.has(:different_words)
      == has_different_words(accepted[result.nearest], answer, language)
    or (tests_accents
      and result.group.has(:accents)
      and not result.group.has(:different_words)
      and is_near_as_meant(accepted[result.nearest], answer, accepted, language))

  var analysis = Analysis(answer, accepted, language)
  var nearest = analysis.nearest()

  // Where accents are tested, they're judged against the whole key.
  is_misaccented = tests_accents and analysis.has_wrong_accent()

  var kinds = copy analysis.contrasts[nearest].kinds
  if kinds.has(:different_words) {
    kinds = [:different_words]  // Wrong answers share one group, whatever their capitals or commas.
  } else if is_misaccented {
    // A key that accepts more may make "el" stand for "él", which mustn't give different words.
    analysis.put_accents_right()
    at = analysis.nearest()
    if not analysis.contrasts[at].has_different_words() {
      nearest = at
      kinds = copy analysis.contrasts[at].kinds
    }
  }

  if tests_accents { kinds.retain(kind => kind is not :accents) }
  if is_misaccented { kinds.push(:accents) }

  Comparison { nearest, group: group_of(kinds) else panic("the answer isn't an accepted one") }
}

spec fn has_different_words(expected: Phrase, answer: Phrase, language: Language) -> Bool {
  contrast(expected, answer, language).kinds.has(:different_words)
}

spec fn is_near_as_meant(
  expected: Phrase,
  answer: Phrase,
  accepted: [Phrase],
  language: Language,
) -> Bool {
  var meant = Analysis(answer, accepted, language)
  meant.put_accents_right()
  not has_different_words(expected, meant.answer, language)
}

// A key that accepts more never moves an answer into a group with different words. This is only
// here to be proved, and isn't a `proof fn` since `compare` panics on an accepted answer.
pub fn a_wider_key_keeps_near_misses(
  answer: Phrase,
  narrow: [Phrase],
  wide: [Phrase],
  language: Language,
  tests_accents: Bool,
) -> Bool {
  require narrow.size > 0 and wide.size > 0
  proved require every expected in narrow {
    any other in wide { identical(other, expected) }
  }

  claim result

  before = compare(answer, narrow, language, tests_accents).group
  after = compare(answer, wide, language, tests_accents).group
  before.has(:different_words) or not after.has(:different_words)
}

fn contrast(expected: Phrase, answer: Phrase, language: Language) -> Contrast {
  if answer.words.is_empty() { return Contrast { kinds: [:different_words], pairs: [] } }

  by_letters = pairing.pair_words(expected.words, answer.words, language)
  paired = twins.tell_apart(expected.words, answer.words, by_letters, language) else by_letters
  var kinds = List<Kind>()
  if expected.bare == answer.bare {
    // The words may be split in other places, as in "dont" and "don't".
    add_letter_differences(edit kinds, expected.letters(), answer.letters())
    if expected.layout != answer.layout { kinds.push(:punctuation) }
  } else {
    add_word_differences(edit kinds, expected.words, answer.words, paired, by_letters)
    if expected.punctuation != answer.punctuation { kinds.push(:punctuation) }
  }

  Contrast { kinds, pairs: take paired.pairs }
}

// What's moved or missing is told from `by_letters`, so that a wrong accent can't hide it.
fn add_word_differences(
  edit kinds: List<Kind>,
  expected: [Word],
  given: [Word],
  paired: Pairing,
  by_letters: Pairing,
) {
  for pair in paired.pairs {
    (a, b) = (expected[pair.expected].letters, given[pair.given].letters)
    if pair.likeness is :other_ligatures {
      add_letter_differences(edit kinds, split_ligatures(a), split_ligatures(b))
    } else {
      add_letter_differences(edit kinds, a, b)
    }

    match pair.likeness {
      :same_letters => {}
      :other_ending => kinds.push(:endings)
      :other_ligatures | :misspelled => kinds.push(:spelling)
    }
  }

  main_pairs = by_letters.pairs.filter(pair => not expected[pair.expected].is_article)
  if not is_in_order(main_pairs) {
    kinds.push(:word_order)
  } else if not is_in_order(by_letters.pairs) {
    kinds.push(:articles)
  }

  missing = by_letters.missing.count(at => not expected[at].is_article)
  extra = paired.extra.count(at => not given[at].is_article)
  kinds.grow_by(max(paired.missing.size - missing, paired.extra.size - extra), :articles)

  shares_nothing = main_pairs.is_empty() and (missing > 0 or paired.pairs.is_empty())
  if shares_nothing or (missing > 0 and extra > 0) {
    kinds.grow_by(max(missing, extra), :different_words)
  } else {
    kinds.grow_by(missing, :missing_words)
    kinds.grow_by(extra, :extra_words)
  }
}

fn is_in_order(pairs: [Pair]) -> Bool { pairs.map(pair => pair.given).is_sorted() }

// Compares the letters that the two have in common.
fn add_letter_differences(edit kinds: List<Kind>, a: [Letter], b: [Letter]) {
  (start, end) = pairing.common_ends(a, b)
  var other_accents = false, other_case = false, other_form = false
  for at in 0..start + end {
    (in_a, in_b) = if at < start {
      (at, at)
    } else {
      (a.size - 1 - at + start, b.size - 1 - at + start)
    }

    if a[in_a].accents != b[in_b].accents { other_accents = true }
    (wanted, given) = (a[in_a].written, b[in_b].written)
    if wanted == given { continue }

    // A small letter may have two forms, such as σ and ς.
    if unicode.is_lower(wanted) and unicode.is_lower(given) {
      other_form = true
    } else {
      other_case = true
    }
  }

  if other_accents { kinds.push(:accents) }
  if other_case { kinds.push(:capitals) }
  if other_form { kinds.push(:spelling) }
}
