// Works out what each answer to a question earns.
import ./differences { Comparison }
import ./languages { Language }
import ./phrases { Phrase }
import ./questions { Points, Question }
import ./schemes { Scheme }

// `points` is none while the answer waits for a ruling, and `comparison` is none if the
// answer is blank or the key accepts it.
pub data Verdict { points: Points?, comparison: Comparison? = none }

// By tidied answer, so that identical answers share one.
pub type Verdicts = Map<Text, Verdict>

pub fn mark_answers(
  question: Question,
  scheme: Scheme,
  language: Language,
  answers: [Text],
) -> Verdicts {
  claim every answer, verdict in result {
    verdict == verdict_for(question, scheme, language, answer)
  }

  claim every _, verdict in result { (verdict.points else 0) <= question.points }

  accepted = accepted_phrases(question, language)
  var verdicts: Verdicts = Map()
  for answer in answers {
    if not verdicts.has(answer) {
      verdicts[answer] = judge(question, scheme, language, accepted, answer)
    }
  }

  verdicts
}

// What a tidied answer earns, which has nothing to do with who wrote it.
pub fn verdict_for(question: Question, scheme: Scheme, language: Language, answer: Str) -> Verdict {
  claim if result.points is some(points) { points <= question.points }
  claim if question.accepted.has(answer) { result.points == some(question.points) }

  // Any other answer earns 0 if it's blank, and otherwise what an appeal or its group gives, or
  // waits.
  claim if not question.accepted.has(answer) {
    if answer.is_empty() {
      result.points == some(0)
    } else {
      result.comparison is some(comparison)
        and comparison == differences.compare(
          Phrase(answer, language),
          accepted_phrases(question, language),
          language,
          question.tests_accents,
        )
        and result.points
          == (question.appealed_points(answer, comparison.group)
            else scheme.points_for(question, comparison.group))
    }
  }

  claim if question.tests_accents and result.points == some(question.points) {
    question.accepted.has(answer)
      or differences.has_accents_of_key(
        differences.mended(
          Phrase(answer, language),
          accepted_phrases(question, language),
          language,
        ),
        accepted_phrases(question, language),
        language,
      )
  }

  claim if question.tests_accents and result.points == some(question.points) {
    question.accepted.has(answer)
      or not differences.miswrites_a_word(
        Phrase(answer, language),
        accepted_phrases(question, language),
      )
  }

  judge(question, scheme, language, accepted_phrases(question, language), answer)
}

fn accepted_phrases(question: Question, language: Language) -> List<Phrase> {
  question.accepted.map(text => Phrase(text, language))
}

fn judge(
  question: Question,
  scheme: Scheme,
  language: Language,
  accepted: [Phrase],
  answer: Str,
) -> Verdict {
  if question.accepted.has(answer) { return Verdict { points: question.points } }
  if answer.is_empty() { return Verdict { points: 0 } }

  comparison =
    differences.compare(Phrase(answer, language), accepted, language, question.tests_accents)
  appealed = question.appealed_points(answer, comparison.group)
  Verdict { points: appealed else scheme.points_for(question, comparison.group), comparison }
}
