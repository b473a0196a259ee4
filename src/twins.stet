// Tells twins apart, which are words that differ only by their accents, such as "a" and "à".
import ./languages { Language }
import ./pairing { Likeness, Pair, Pairing }
import ./phrases { Word }

// A pair, or a word that has no partner.
data Link { expected: Int? = none, given: Int? = none, likeness: Likeness = :same_letters }

// `pair_words` goes by the letters, so it may give a word its twin's partner. This has twins trade
// partners for as long as that ties them closer. It's none if no two did.
pub fn tell_apart(
  expected: [Word],
  given: [Word],
  paired: Pairing,
  language: Language,
) -> Pairing? {
  twinned = letters_of_twins(expected, given)
  if twinned.is_empty() { return none }

  var links = links_of(paired), has_traded = false
  open = List.filled_by(links.size, at => at).filter(at => {
    (links[at].expected is some(place) and twinned.has(expected[place].split))
      or (links[at].given is some(place) and twinned.has(given[place].split))
  })

  spellings = Set.of(expected.map(word => word.spelled))
  spare = Set.of(paired.extra.map(at => given[at].split))
  sides = Sides { expected, given, spellings, spare, language }
  var ties = links.map(link => sides.tie(link))
  loop {
    before = ties.sum()
    for done, i in open {
      for j in open[..done] {
        (a, b) = links[i].trade(links[j], expected, given) else continue
        (tie_a, tie_b) = (sides.tie(a), sides.tie(b))
        if tie_a + tie_b > ties[i] + ties[j] {
          (links[i], links[j], ties[i], ties[j]) = (a, b, tie_a, tie_b)
          has_traded = true
        }
      }
    }

    if ties.sum() == before { break }
  }

  if has_traded { pairing_of(links) } else { none }
}

// Leaves out a word and its twin that have only each other, since they've nothing to trade.
fn letters_of_twins(expected: [Word], given: [Word]) -> Set<Text> {
  var twinned = Set<Text>()
  both = [expected, given]
  for words in both {
    for word in words {
      if not word.accented.is_empty()
          and both.any(side => side.any(other => other.is_twin_of(word)))
          and both.any(side => side.count(other => other.split == word.split) > 1) {
        twinned.add(word.split)
      }
    }
  }

  twinned
}

// The two links with their partners traded, if their words on one side have the same letters.
fn Link.trade(self, other: Link, expected: [Word], given: [Word]) -> (Link, Link)? {
  if have_same_letters(given, @given, other.given) {
    return (Link { ..self, given: other.given }, Link { ..other, given: @given })
  }

  if not have_same_letters(expected, @expected, other.expected) { return none }
  (Link { ..self, expected: other.expected }, Link { ..other, expected: @expected })
}

fn have_same_letters(words: [Word], a: Int?, b: Int?) -> Bool {
  a is some(first) and b is some(second) and words[first].bare == words[second].bare
}

// `spellings` has the expected words, and `spare` the letters of the given ones with no partner.
data Sides {
  expected: [Word],
  given: [Word],
  spellings: Set<Text>,
  spare: Set<Text>,
  language: Language,
}

// A trade compares the sums of two links' ties, in which accents make up at most 2. So these sizes
// put two neighbors above one (6 + 6 > 9 + 2), and the next word above the one before (9 > 6 + 2),
// and leave accents to decide only what neighbors don't.
const tie_by_next_word = 9
const tie_by_word_before = 6
const tie_by_accents = 1

// How strongly the given word is tied to the expected one.
fn Sides.tie(self, link: Link) -> Int {
  (place, at) = (link.expected else return 0, link.given else return 0)
  (own, word) = (@expected[place], @given[at])
  has_next = @has_telling_neighbor(place, at, side: 1)

  // An article that's one too many belongs to the word after it, if that isn't the key's next.
  if word.is_article and not own.is_article and @spare.has(word.split) {
    if not has_next and at + 1 < @given.size { return 0 }
  }

  var tie = if has_next { tie_by_next_word } else { 0 }
  if @has_telling_neighbor(place, at, side: -1) { tie += tie_by_word_before }
  if own.spelled == word.spelled { tie += tie_by_accents }
  tie
}

// A sentence has no more in a row, and an answer of nothing else would take seconds to search.
const max_articles_between = 2

// Whether the two share a neighbor that tells one twin from the other. A slip doesn't stop that,
// unless it makes another word of the key. Nor do articles that were added in between, since for
// "él y", the added "el" in "él el y" would otherwise take the place of "él". That's why it isn't
// enough here that the adjacent words are alike, as it is in `count_like_neighbors`.
fn Sides.has_telling_neighbor(self, place: Int, at: Int, side: Int) -> Bool {
  neighbor = @expected.get(place + side) else return false
  if neighbor.split == @expected[place].split { return false }  // Either could be the other.

  for distance in 1..=max_articles_between + 1 {
    word = @given.get(at + side * distance) else return false
    if word.spelled == neighbor.spelled { return true }
    if not word.is_article or not @spare.has(word.split) {
      return not @spellings.has(word.spelled) and pairing.are_alike(neighbor, word, @language)
    }
  }

  false
}

fn links_of(paired: Pairing) -> List<Link> {
  paired.pairs.map(pair => Link {
    expected: pair.expected,
    given: pair.given,
    likeness: pair.likeness,
  })
    + paired.missing.map(place => Link { expected: place })
    + paired.extra.map(at => Link { given: at })
}

fn pairing_of(links: [Link]) -> Pairing {
  var paired = Pairing { pairs: [], missing: [], extra: [] }
  for link in links {
    match (link.expected, link.given) {
      (some(expected), some(given)) =>
        paired.pairs.push(Pair { expected, given, likeness: link.likeness })
      (some(place), none) => paired.missing.push(place)
      (none, at) => paired.extra.push(at else panic("a link has a word"))
    }
  }

  paired.pairs.sort_by(pair => pair.expected)
  paired
}
