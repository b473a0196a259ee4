// Judges a word whose accents are right for one of the key's words and wrong for another, as those
// of "tu" are for "tú y tu hermano". Its place in the answer shows which one it stands for.
part of differences

// `nearest` and `with_same_choices` are positions among the accepted answers. `places` has an entry
// for each of those answers, which is none if the student's doesn't keep its order.
data Reader {
  analysis: read Analysis,
  nearest: Int,
  with_same_choices: [Int],
  places: List<Places?>,
}

fn Reader.new(analysis: Analysis, nearest: Int, with_same_choices: [Int]) -> Reader {
  Analysis { answer, accepted, language, .. } = analysis
  places = accepted.map(expected => pairing.places_in_order(expected.words, answer.words, language))
  Reader { analysis, nearest, with_same_choices, places }
}

// The word at `at` has to be right in its best fit with any accepted answer. It also has to be
// right in the nearest, unless another outweighs that, and right for its neighbors.
fn Reader.charges(self, at: Int) -> Bool {
  candidates = @candidates_for(at)
  readings = candidates.filter_map(i => @read_word(at, i))
  if readings.max_by(each => each.fit.strength) is some(best) and best.fit.is_wrong() {
    return true
  }

  in_nearest = readings.first_where(each => each.candidate == @nearest)
  if in_nearest is some(reading)
      and reading.fit.is_wrong()
      and not readings.any(other => @outweighs(other, reading)) {
    return true
  }

  // Out of order, a word's partner has already been picked by its neighbors.
  undecided = candidates.filter(i => in_nearest is none or @places[i] is not none)
  sides.any(side => @is_wrong_beside_neighbor(at, side, undecided))
}

// The positions of the accepted answers that have a say on the word at `at`. For an article, those
// are the ones that have a partner for it, and for the most other words. A shorter one could vouch
// for one "el" just by leaving the other over.
fn Reader.candidates_for(self, at: Int) -> List<Int> {
  Analysis { answer, contrasts, .. } = @analysis
  if not answer.words[at].is_article { return @analysis.accepted_positions() }

  partnered = @with_same_choices.filter(i => contrasts[i].has_partner(at))
  most = partnered.map(i => contrasts[i].pairs.size).max()
  partnered.filter(i => some(contrasts[i].pairs.size) == most)
}

// How a word stands to its partner in the accepted answer at `candidate`.
data Reading { candidate: Int, fit: Fit, like_neighbors: Int, keeps_position: Bool }

// Whether `other` shows that the word is right, though it's wrong in the nearest accepted answer.
// Neighbors decide, and its position only breaks a tie between two answers that are as likely.
fn Reader.outweighs(self, other: Reading, in_nearest: Reading) -> Bool {
  if other.fit.is_wrong() or @places[other.candidate] is none { return false }
  if other.like_neighbors != in_nearest.like_neighbors {
    return other.like_neighbors > in_nearest.like_neighbors
  }

  other.keeps_position
    and not in_nearest.keeps_position
    and @is_as_likely_as_nearest(other.candidate)
}

// If the answer has different words from them all, the nearest is no likelier to be what was meant
// than any other with the same choices.
fn Reader.is_as_likely_as_nearest(self, candidate: Int) -> Bool {
  @analysis.contrasts[@nearest].has_different_words() and @with_same_choices.has(candidate)
}

// Of several partners that are as like the word and keep the order, this takes the one with its
// neighbors, or else the closest to its position.
fn Reader.read_word(self, at: Int, candidate: Int) -> Reading? {
  Analysis { answer, accepted, language, contrasts } = @analysis
  (word, expected) = (answer.words[at], accepted[candidate])
  pair = try contrasts[candidate].pairs.first_where(each => each.given == at)

  var partner = pair.expected
  if @places[candidate] is some(in_order) {
    partner = in_order[at]
        .filter(place => pairing.is_like(expected.words[place], word, pair.likeness, language))
        .min_by(place => (-@analysis.count_like_neighbors(at, expected, place), (place - at).abs()))
      else partner
  }

  Reading {
    candidate,
    fit: Fit.of(expected.words[partner], word),
    like_neighbors: @analysis.count_like_neighbors(at, expected, partner),
    keeps_position: partner == at,
  }
}

// Where a key has both "tú" and "tu", an answer that omits or repeats words may have either for
// each. So the word is also compared with those that the candidates have beside the same neighbor,
// apart from any that the order of the words rules out.
fn Reader.is_wrong_beside_neighbor(self, at: Int, side: Int, candidates: [Int]) -> Bool {
  Analysis { answer, accepted, .. } = @analysis
  word = answer.words[at]
  if answer.words.get(at + side)?.split == some(word.split) { return false }  // It's no guide.

  var spellings = Set<Text>()
  for i in candidates {
    for place, own in accepted[i].words {
      if own.split == word.split
          and @analysis.are_alike_at(at + side, accepted[i], place + side)
          and not (@places[i] is some(in_order) and not in_order[at].has(place)) {
        spellings.add(own.spelled)
      }
    }
  }

  not spellings.is_empty() and not spellings.has(word.spelled)
}

const sides = [-1, 1]

// On how many sides the answer's word at `at` and the expected one at `place` have like words next
// to them. Twins have been paired by now, by `has_telling_neighbor`. That depends on
// what one accepted answer has and leaves over, and this has to be the same measure in them all.
fn Analysis.count_like_neighbors(self, at: Int, expected: Phrase, place: Int) -> Int {
  sides.count(side => @are_alike_at(at + side, expected, place + side))
}

fn Analysis.are_alike_at(self, at: Int, expected: Phrase, place: Int) -> Bool {
  @answer.words.get(at) is some(word)
    and expected.words.get(place) is some(own)
    and pairing.are_alike(own, word, @language)
}
