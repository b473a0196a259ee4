// Works out what each answer to a question earns.
import ./answers
import ./differences { Comparison }
import ./languages { Language }
import ./phrases { Phrase }
import ./questions { Points, Question }

// `answer` is tidied. `points` is none while the answer's group waits for a ruling, and
// `comparison` is none if the answer is blank or the key accepts it.
pub data Verdict { answer: Text, points: Points?, comparison: Comparison? = none }

// Returns a verdict for each of the answers. One that's repeated is only compared with the key
// once.
pub fn mark_answers(question: Question, language: Language, written: [Text]) -> List<Verdict> {
  accepted = accepted_phrases(question, language)
  var known = Map<Text, Verdict>(), verdicts = List<Verdict>()
  for text in written {
    answer = answers.tidy(text)
    if not known.has(answer) { known[answer] = judge(question, language, accepted, answer) }
    verdicts.push(known.get(answer) else panic("it has been judged"))
  }

  verdicts
}

fn accepted_phrases(question: Question, language: Language) -> List<Phrase> {
  question.accepted.map(text => Phrase(text, language))
}

fn judge(question: Question, language: Language, accepted: [Phrase], answer: Str) -> Verdict {
  if question.accepted.has(answer) { return Verdict { answer, points: question.points } }
  if answer.is_empty() { return Verdict { answer, points: 0 } }

  comparison =
    differences.compare(Phrase(answer, language), accepted, language, question.tests_accents)
  Verdict { answer, points: question.rulings.get(comparison.group), comparison }
}
