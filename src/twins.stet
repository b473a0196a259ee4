// Tells twins apart, which are words that differ only by their accents, such as "a" and "à".
import ./languages { Language }
import ./pairing { Likeness, Pair, Pairing }
import ./phrases { Word }

// A pair, or a word that has no partner.
data Link { expected: Int? = none, given: Int? = none, likeness: Likeness = :same_letters }

// `pair_words` goes by the letters, so it may give a word its twin's partner. This has twins trade
// partners for as long as that ties them closer. It's none if no two did.
pub fn tell_apart(
  expected: [Word],
  given: [Word],
  paired: Pairing,
  language: Language,
) -> Pairing? {
  twinned = letters_of_twins(expected, given)
  if twinned.is_empty() { return none }

  var links = links_of(paired), has_traded = false
  open = List.filled_by(links.size, at => at).filter(at => {
    (links[at].expected is some(place) and twinned.has(expected[place].split))
      or (links[at].given is some(place) and twinned.has(given[place].split))
  })

  var ties = links.map(link => link.tie(expected, given, language))
  loop {
    before = ties.sum()
    for done, i in open {
      for j in open[..done] {
        (a, b) = links[i].trade(links[j], expected, given) else continue
        (tie_a, tie_b) = (a.tie(expected, given, language), b.tie(expected, given, language))
        if tie_a + tie_b > ties[i] + ties[j] {
          (links[i], links[j], ties[i], ties[j]) = (a, b, tie_a, tie_b)
          has_traded = true
        }
      }
    }

    if ties.sum() == before { break }
  }

  if has_traded { pairing_of(links) } else { none }
}

fn letters_of_twins(expected: [Word], given: [Word]) -> Set<Text> {
  var twinned = Set<Text>()
  for words in [expected, given] {
    for word in words {
      if not word.accented.is_empty()
          and (expected.any(other => other.is_twin_of(word)) or given.any(other => other.is_twin_of(word))) {
        twinned.add(word.split)
      }
    }
  }

  twinned
}

// The two links with their partners traded, if their words on one side have the same letters.
fn Link.trade(self, other: Link, expected: [Word], given: [Word]) -> (Link, Link)? {
  if have_same_letters(given, @given, other.given) {
    return (Link { ..self, given: other.given }, Link { ..other, given: @given })
  }

  if not have_same_letters(expected, @expected, other.expected) { return none }
  (Link { ..self, expected: other.expected }, Link { ..other, expected: @expected })
}

fn have_same_letters(words: [Word], a: Int?, b: Int?) -> Bool {
  a is some(first) and b is some(second) and words[first].bare == words[second].bare
}

// How strongly the given word is tied to the expected one. Neighbors that they share count most,
// and the next word for a little more than the one before. Accents only decide what those don't.
fn Link.tie(self, expected: [Word], given: [Word], language: Language) -> Int {
  (place, at) = (@expected else return 0, @given else return 0)
  (if are_alike_at(expected, place + 1, given, at + 1, language) { 9 } else { 0 })
    + (if are_alike_at(expected, place - 1, given, at - 1, language) { 6 } else { 0 })
    + (if expected[place].spelled == given[at].spelled { 1 } else { 0 })
}

pub fn are_alike_at(expected: [Word], place: Int, given: [Word], at: Int, language: Language) -> Bool {
  given.get(at) is some(word)
    and expected.get(place) is some(own)
    and pairing.are_alike(own, word, language)
}

fn links_of(paired: Pairing) -> List<Link> {
  paired.pairs.map(pair => Link { expected: pair.expected, given: pair.given, likeness: pair.likeness })
    + paired.missing.map(place => Link { expected: place })
    + paired.extra.map(at => Link { given: at })
}

fn pairing_of(links: [Link]) -> Pairing {
  var paired = Pairing { pairs: [], missing: [], extra: [] }
  for link in links {
    match (link.expected, link.given) {
      (some(expected), some(given)) => paired.pairs.push(Pair { expected, given, likeness: link.likeness })
      (some(place), none) => paired.missing.push(place)
      (none, at) => paired.extra.push(at else panic("a link has a word"))
    }
  }

  paired.pairs.sort_by(pair => pair.expected)
  paired
}
