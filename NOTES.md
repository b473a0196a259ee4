# Notes

## Open questions about the spec

- **What if the head won't approve one student's lower grade?** Lowering only the others would give
  identical answers different points. So the whole regrade is refused, until the head approves that
  student or the ruling is changed.
- **When is a grade released?** When the head commits it. There is no separate step.
- **What is a lower grade?** Fewer points, a smaller share of the possible points, or a pass that
  becomes a fail. Any one of those needs approval.
- **May a wrong accent earn part of the points on a question that tests accents?** Yes, but it always
  has to cost something (rule 2).
- **Is "el" an article, or "él" without its accent?** If the key has `[él]` and no "el" that the word
  could stand for, it's taken for a wrong accent, even in "come el pan". The same goes for "la" and
  `[là]`. That way no wrong accent is missed, and a good answer can be added to the key.
- **What if a word may be right, or another of the key's without its accent?** It's taken for a wrong
  accent, as is "esta" in "está en esta casa" for "está en casa", and "tú" in "tu hermano y tú" for
  "tú y tu hermano". The alternative lets "élève ou eleve" or "tú hermano y tu" earn full points.
- **Is an accent tested on a word that the key doesn't have?** Only as far as the key can tell. With
  `(está|estaba)`, "estas" is "estaba" with another ending, so a ruling could give it full points.
- **Which marks are accents?** Any that Unicode can split from its letter, and a stroke, bar or middle
  dot that's part of a Latin letter, as in "ŧ". A letter with a hook, such as "ɓ", a Cyrillic one with
  a stroke or a tail, such as "ғ" or "қ", and the dotless "ı" are taken for other letters. A mark
  that's typed beside its letter, as in "a´" or "col·legi", is punctuation. So a ruling could give a
  mistake in any of those full points. The alternative is a list of accents for each language.
- **Does the head have to open the preview?** No. Any reply with the exam's latest `revision` will do
  for a release, which commits what `GET /preview` shows at that revision.
- **Should keys be shorter?** The limits allow an exam that can't be marked in the 20 minutes that a
  request has (README.md). That takes long answers, and long keys with many combinations.
- **Who makes someone a course head?** The department's administrator. Students have no accounts.

## Rules that must always hold

1. If I wrote the same answer to a question as another student, I get the same points for it.
2. On a question that tests accents, a wrong accent never earns full points. My group earns less
   than the group with the same differences and the right accents, unless it earns nothing.
3. My released grade is never lowered unless the course head approved that for me, by name, in that
   regrade. It is never taken away.
4. What the head commits is exactly what the head previewed, and no grade is released while an
   answer is waiting for a ruling.
5. An answer that the key accepts earns full points, and no answer earns more.
6. Only a course's head and instructors see or change its exams, and only its head commits grades.
7. Adding an optional word or an alternative to a key never moves my answer into a `different_words`
   group.

## Other rules

- Answers are identical if they differ only in spare spaces (including one before `.,;:!?`), invisible
  characters, the shape of an apostrophe or how an accent is encoded. Capitals and punctuation need
  a ruling. So do the zero-width joiner and non-joiner, which are spelling in some scripts, and an
  accent or a prime that's typed for an apostrophe.
- The wrong form of a small letter, such as σ for ς, is `spelling`.
- A tilde, a cedilla, an umlaut and a stroke are all accents.
- `accents` is about how a word of the key was written. One that's left out or replaced is no wrong
  accent, whether or not it's optional. Nor is a word that's like none of the key's.
- Where accents are tested, a word with another ending or a misspelling needs just the accented
  letters of the key's word, even if it's repeated, moved or optional. So "habla" for "habló" is a
  wrong accent. A missing or spare space isn't, as in "va àParis" for "il va à Paris".
- Where accents are tested, a word of the key that's written with its own letters and the wrong
  accents puts the answer in a group with `accents`, even if it isn't in the nearest accepted answer,
  or the answer has it with the right accents too. Only a spare article is let off, as in "él come el
  pan" for "él come pan".
- Where accents are tested and the key has two words that differ by just an accent, each is known by
  its neighbors. If the key has "tú y tu hermano", "tú hermano" has a wrong accent wherever it comes,
  and "tu hermano" alone has none. A word with none of their neighbors stands for the one that's
  closest to its position, if the answer keeps the key's order.
- A word that differs from the key's only by oe for œ, ae for æ or ss for ß, or the other way round,
  is `spelling`, however short it is, with any wrong accents or capitals listed too. "Oe" and "OE"
  both stand for "Œ". With another slip as well, as in "oeufs" for "œuf", it may be a different word.
- A blank or missing answer earns 0 and needs no ruling. One that waits for a ruling counts as 0 in a
  preview.
- A ruling is for a whole group on one question, and can't single out an answer or a student. It
  also covers answers that join the group later, through an upload or a new key.
- An answer is in a `different_words` group only if it has different words from every accepted
  answer. Otherwise its `nearest` is the nearest of those from which it has none.
- Answers with different words share one group, whatever else differs, apart from a tested accent.
- Replacing the key keeps a question's rulings, unless its points or `tests_accents` change or it's
  removed. Uploaded answers are always kept.
- An upload replaces the answers that it gives, even with a blank, and keeps the others. If any of
  it is refused, none is saved. Students' ids are case-sensitive.
- A student passes with at least `pass_percent` of the possible points. Nothing is rounded.
- A student's answers can be removed only until they have a released grade.
- An approval is for one regrade, and one for a student whose grade doesn't fall is refused.
- An upgrade that groups answers differently is a new revision of every exam, so the head has to
  preview again (rule 4). Rulings stay with their groups, and an answer that moves takes the ruling of
  its new group, or waits for one.
- A release that would change no grade is refused.
- Anyone may make an account, and its name isn't verified. Accounts, courses and exams are never
  deleted. An administrator sees no exams, unless they teach the course.
