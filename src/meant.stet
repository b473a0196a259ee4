// Puts an answer's wrong accents right, so that they have no say in its other differences.
part of differences

// Only the words that are charged change, so a spare "el" stays an article if the key has "él".
fn Analysis.put_accents_right(edit self) {
  claim if (old self).is_current() { @has_current_near_misses() }

  // Those that are wrong wherever they stand go first, since they sway how the rest are read.
  var suspects = @find_suspects()
  @correct(replace(edit suspects.plainly_wrong, []))

  // The rest may only look wrong because a space is misplaced.
  var charged = @find_charged(suspects)
  if charged.is_empty() or @has_wrong_accent_once_mended() == false { return }

  // An article goes last, since it's known by its neighbors.
  main_words = charged.filter(at => not @answer.words[at].is_article)
  if 0 < main_words.size < charged.size {
    @correct(main_words)
    charged = @find_charged(suspects)
  }

  @correct(charged)
}

// Gives the words at `wrong` the key's accents. Those come from one accepted answer, since two
// might each take a different "el" for their "él".
fn Analysis.correct(edit self, wrong: [Int]) {
  claim if (old self).has_current_near_misses() { @has_current_near_misses() }

  if wrong.is_empty() { return }

  misread = List.filled_by(@accepted.size, i => @contrasts[i].pairs.filter(pair => {
    wrong.has(pair.given) and @fit(pair, @accepted[i]).is_wrong()
  }))

  source = @accepted_positions().min_by(i => {
    fit = misread[i].sum(pair => @fit(pair, @accepted[i]).strength)
    neighbors =
      misread[i].sum(pair => @count_like_neighbors(pair.given, @accepted[i], pair.expected))
    (-fit, -@contrasts[i].pairs.size, -neighbors, @contrasts[i].distance())
  }) else panic("a key accepts some answer")

  var words = copy @answer.words
  for at in wrong {
    if misread[source].first_where(pair => pair.given == at) is some(pair) {
      words[at] = accent_like(words[at], @accepted[source].words[pair.expected], @language)
    } else if not words[at].is_article and find_twin(words[at], @accepted) is some(own) {
      words[at] = accent_like(words[at], own, @language)
    }
  }

  @replace_words(words)
}

// Accents only bear on `different_words` through which words are articles, or which of "él" and
// "el" is left over. Otherwise that kind stays, so most of a wide key needn't be compared again.
fn Analysis.replace_words(edit self, take words: List<Word>) {
  claim if (old self).has_current_near_misses() { @has_current_near_misses() }

  bears_on_articles = words.map(word => word.is_article)
      != @answer.words.map(word => word.is_article)
    or words.any(word => word.is_article and words.any(other => other.is_twin_of(word)))

  @answer = Phrase.of(words, @answer.layout)
  for i, edit each in @contrasts {
    if bears_on_articles or not each.has_different_words() {
      each = contrast(@accepted[i], @answer, @language)
    }
  }
}

fn Analysis.fit(self, pair: Pair, expected: Phrase) -> Fit {
  Fit.of(expected.words[pair.expected], @answer.words[pair.given])
}

fn find_twin(word: Word, accepted: [Phrase]) -> Word? {
  accepted
    .first_where(expected => expected.has_twin_of(word))?.words
    .first_where(own => own.is_twin_of(word))
}

// The word with the accents that `own` has on the same letters, and no others.
fn accent_like(word: Word, own: Word, language: Language) -> Word {
  (start, end) = pairing.common_ends(own.letters, word.letters)
  slipped = own.letters[start..own.letters.size - end]
  letters = List.filled_by(word.letters.size, at => {
    (letter, from_end) = (word.letters[at], word.letters.size - at)
    accents = if at < start {
      own.letters[at].accents
    } else if from_end <= end {
      own.letters[own.letters.size - from_end].accents
    } else {
      slipped.first_where(each => each.base == letter.base)?.accents else ""
    }

    Letter { ..letter, accents }
  })

  Word.of(letters, language) else panic("a word has a letter")
}

// Each contrast that has no different words is that of the answer as it now stands.
spec fn Analysis.has_current_near_misses(self) -> Bool {
  @contrasts.size == @accepted.size and every at, expected in @accepted {
    @contrasts[at].kinds.has(:different_words)
      or @contrasts[at] == contrast(expected, @answer, @language)
  }
}
