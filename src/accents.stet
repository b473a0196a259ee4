// Finds a wrong accent, on a question that tests them. These are the steps, in order:
//
// 1. A word of the key is wrong if it has accents that the key never gives it (`is_miswritten`).
// 2. Misplaced spaces are mended (spacing.stet), and step 1 is taken again.
// 3. An answer with just the letters of an accepted one is judged letter by letter, and that's all.
// 4. In any other, each word is compared with the key's that are like it (`find_suspects`).
// 5. A suspect is let off if it's a spare article, and one that's unclear is judged by its place
//    (unclear_words.stet). The rest are charged (`find_charged`).
//
// meant.stet then puts the charged words right. The terms that the claims use come last.
part of differences

fn Analysis.has_wrong_accent(self) -> Bool {
  proved require @is_current()

  // Mending may join a miswritten word to the next, so that's looked for first.
  misaccents_a_key_word(@answer, @accepted)
    or (@has_wrong_accent_once_mended() else @has_other_wrong_accent())
}

// A misplaced space changes which of the key's words the answer seems to have, and so what the rest
// stand for. It's none if there's no space to mend.
fn Analysis.has_wrong_accent_once_mended(self) -> Bool? {
  spaced = try spacing.mend(@answer, @accepted, @language)
  misaccents_a_key_word(spaced, @accepted)
    or Analysis(spaced, @accepted, @language).has_other_wrong_accent()
}

// Finds those that `misaccents_a_key_word` doesn't, taking the spaces as they are.
fn Analysis.has_other_wrong_accent(self) -> Bool {
  proved require @is_current()
  claim if not has_accents_of_key(@answer, @accepted, @language) { result }
  claim if only_adds_or_omits(@answer, @accepted, @language) { not result }

  // An answer with the same letters may split its words in other places, as in "dont" and "don't".
  if @accepted.any(expected => expected.bare == @answer.bare) {
    return @contrasts[@nearest()].kinds.has(:accents)
      or not @accepted.any(expected => expected.spelled == @answer.spelled)
  }

  not @find_charged(@find_suspects()).is_empty()
}

// The positions of the words that may have a wrong accent, going by each word alone.
data Suspects {
  plainly_wrong: List<Int> = [],   // charged wherever they stand
  wrong_articles: List<Int> = [],  // charged unless they're spare
  unclear: List<Int> = [],         // charged or not by their place
}

fn Analysis.find_suspects(self) -> Suspects {
  claim every at in 0..@answer.words.size {
    if has_other_accented_letters(@answer, at, @accepted, @language) {
      result.plainly_wrong.has(at) or result.wrong_articles.has(at)
    }
  }

  claim if only_adds_or_omits(@answer, @accepted, @language) { result == Suspects {} }

  var suspects = Suspects {}
  for at, word in @answer.words {
    match @judge_word(at) {
      :right => {}
      :wrong if word.is_article => suspects.wrong_articles.push(at)
      :wrong => suspects.plainly_wrong.push(at)
      :unclear => suspects.unclear.push(at)
    }
  }

  suspects
}

// A word is unclear if it depends on which of the key's it stands for.
type Accents = right | wrong | unclear

// Compares the answer's word at `at` with each of the key's that it's like.
fn Analysis.judge_word(self, at: Int) -> Accents {
  require 0 <= at < @answer.words.size
  claim if has_other_accented_letters(@answer, at, @accepted, @language) { result is :wrong }
  claim result is :right or varies_a_key_word(@answer.words[at], @accepted, @language)

  word = @answer.words[at]
  may_be_wrong = @accepted.any(expected => expected.words.any(own => {
    // Most words have no accents, which is the quickest to tell.
    (own.accented.size > 0 or word.accented.size > 0)
      and pairing.are_alike(own, word, @language)
      and Fit.of(own, word).is_wrong()
  }))

  if not may_be_wrong or spacing.is_only_misspaced(@answer, at, @accepted) { return :right }

  may_be_right = @accepted.any(expected => expected.words.any(own => {
    pairing.are_alike(own, word, @language) and not Fit.of(own, word).is_wrong()
  }))

  if may_be_right and not is_miswritten(word, @accepted) { :unclear } else { :wrong }
}

// Returns the positions of the suspects that have a wrong accent, as the answer now stands.
fn Analysis.find_charged(self, suspects: Suspects) -> List<Int> {
  claim if suspects == (Suspects {}) { result.is_empty() }
  claim if result.is_empty() and @is_current() {
    suspects.plainly_wrong.is_empty() and every at in suspects.wrong_articles {
      may_be_spare_article(@answer, at, @accepted, @language)
    }
  }

  if suspects.wrong_articles.is_empty() and suspects.unclear.is_empty() {
    return suspects.plainly_wrong
  }

  nearest = @nearest()
  with_same_choices = @find_same_choices(nearest)
  var wrong = suspects.wrong_articles.filter(at => not @is_spare_article(at, with_same_choices))
  wrong.extend(suspects.plainly_wrong)
  unclear = suspects.unclear.filter(at => not @is_spare_article(at, with_same_choices))
  if unclear.is_empty() { return wrong }

  reader = Reader(self, nearest, with_same_choices)
  wrong + unclear.filter(at => reader.charges(at))
}

// The positions of the accepted answers that have the alternatives which the student chose, going
// by the nearest. They may have more of the optional words.
fn Analysis.find_same_choices(self, nearest: Int) -> List<Int> {
  @accepted_positions().filter(i => @contrasts[i].has_main_words_of(@contrasts[nearest], @answer))
}

// An article may stand for an optional word, but not for an alternative to one that was written.
fn Analysis.is_spare_article(self, at: Int, with_same_choices: [Int]) -> Bool {
  @answer.words[at].is_article and not with_same_choices.any(i => @contrasts[i].has_partner(at))
}

// Whether each word that has a partner in `other` has one here too, apart from articles.
fn Contrast.has_main_words_of(self, other: Contrast, answer: Phrase) -> Bool {
  other.pairs.all(pair => {
    word = answer.words[pair.given]
    word.is_article or @pairs.any(own => answer.words[own.given].split == word.split)
  })
}

// How a word differs from a like one of the key's, and how strong a sign that is that it was meant.
table Fit          | strength: Int {
  slip_and_accents | 1
  slip             | 2
  other_accents    | 3
  same             | 4
}

fn Fit.of(wanted: Word, given: Word) -> Fit {
  if wanted.spelled == given.spelled { return :same }
  if wanted.split == given.split { return :other_accents }
  if wanted.accented != given.accented { return :slip_and_accents }

  var kinds = List<Kind>()
  add_letter_differences(edit kinds, wanted.letters, given.letters)
  if kinds.has(:accents) { :slip_and_accents } else { :slip }
}

fn Fit.is_wrong(self) -> Bool { self is :slip_and_accents | :other_accents }

// This finds a word even if it's paired with another, which it's only like.
fn misaccents_a_key_word(answer: Phrase, accepted: [Phrase]) -> Bool {
  claim result == miswrites_a_word(answer, accepted)

  answer.words.any(word => is_miswritten(word, accepted))
}

fn is_miswritten(word: Word, accepted: [Phrase]) -> Bool {
  not word.is_article
    and accepted.any(expected => expected.has_twin_of(word))
    and not accepted.any(expected => expected.has_word(word))
}

pub spec fn mended(answer: Phrase, accepted: [Phrase], language: Language) -> Phrase {
  spacing.mend(answer, accepted, language) else answer
}

// An answer with the letters of an accepted one has each accent in its place. In any other, each
// word that's like some of the key's has the accented letters of one of those.
pub spec fn has_accents_of_key(answer: Phrase, accepted: [Phrase], language: Language) -> Bool {
  if any expected in accepted { expected.bare == answer.bare } {
    return any expected in accepted { expected.spelled == answer.spelled }
  }

  every at in 0..answer.words.size {
    not has_other_accented_letters(answer, at, accepted, language)
      or may_be_spare_article(answer, at, accepted, language)
  }
}

// A word whose only fault is a space doesn't count.
spec fn has_other_accented_letters(
  answer: Phrase,
  at: Int,
  accepted: [Phrase],
  language: Language,
) -> Bool {
  word = answer.words.get(at) else return false
  (any expected in accepted {
    any own in expected.words { pairing.are_alike(own, word, language) }
  })
    and (every expected in accepted {
      every own in expected.words {
        if pairing.are_alike(own, word, language) {
          own.spelled != word.spelled and own.accented != word.accented
        }
      }
    })
    and not spacing.is_only_misspaced(answer, at, accepted)
}

// It's an article, and each accepted answer that has a partner for it leaves over some other word
// that one of them has.
spec fn may_be_spare_article(
  answer: Phrase,
  at: Int,
  accepted: [Phrase],
  language: Language,
) -> Bool {
  answer.words.get(at)?.is_article == true and any chosen in accepted {
    every other in accepted {
      rival = contrast(other, answer, language)
      not rival.has_partner(at)
        or not rival.has_main_words_of(contrast(chosen, answer, language), answer)
    }
  }
}

// The answer has a word of the key, with accents that the key never gives it. An article doesn't
// count, since "el" is a word in its own right.
pub spec fn miswrites_a_word(answer: Phrase, accepted: [Phrase]) -> Bool {
  any word in answer.words {
    not word.is_article
      and (any expected in accepted {
        any own in expected.words { own.split == word.split }
      })
      and every expected in accepted {
        every own in expected.words { own.spelled != word.spelled }
      }
  }
}

// Each of the answer's words is written just as the key's words that it's like, if there are any.
// The answer hasn't the letters of an accepted one, in which words may be split in other places.
spec fn only_adds_or_omits(answer: Phrase, accepted: [Phrase], language: Language) -> Bool {
  (every expected in accepted { expected.bare != answer.bare })
    and every word in answer.words { not varies_a_key_word(word, accepted, language) }
}

// The word is like one of the key's, but isn't written the same.
spec fn varies_a_key_word(word: Word, accepted: [Phrase], language: Language) -> Bool {
  any expected in accepted {
    any own in expected.words {
      own.spelled != word.spelled
        and (own.split == word.split or pairing.are_alike(own, word, language))
    }
  }
}
