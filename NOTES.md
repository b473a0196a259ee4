# Notes

## Rules that must always hold

1. If I wrote the same answer to a question as another student, I get the same points for it.
2. On a question that tests accents, a wrong accent never earns full points, even by an appeal. My
   group earns less than the group with the same differences and the right accents, unless it earns
   nothing. That holds whatever mix of scheme and rulings marks the two, and even if either is still
   empty.
3. My released grade is never lowered unless the course head approved that for me, by name, in that
   regrade. It is never taken away.
4. What the head commits is exactly what the head previewed, and no grade is released while an
   answer is waiting for a ruling.
5. An answer that the key accepts earns full points, and no answer earns more. If I only leave out a
   word that the key calls optional, it accepts my answer, unless that word touches a quotation mark
   or a bracket.
6. Only a course's head and instructors see or change its exams, and only its head commits grades.
7. Adding an optional word or an alternative to a key never moves my answer into a `different_words`
   group.
8. Where accents are tested, if I write a word of the key with its own letters and the wrong accents,
   my group has `accents`, whatever else I added or left out, and even if it's optional, moved or
   run into another of the key's. Only a spare article is let off, and an answer with just the letters
   of an accepted one, which may be taken for that one with a misplaced space.
9. A word that I left out, or one of mine that's like none of the key's, never puts me in a group
   with `accents`. The key's own words with a missing or spare space are still the key's. Nor am I
   charged for an accent just because I moved a phrase or added an article, within the limits that
   README.md gives.
10. No released grade changes until the head releases a regrade.
11. The scheme never overrides a ruling on my group, and never decides a kind that it doesn't list.
    Only a ruling that names that kind can.
12. If the scheme says that a kind costs nothing, and no ruling on the question names it, my group
    earns the same with it as without it.
13. While my appeal is in force, no ruling or scheme changes what my answer earns.
14. Once my appeal is withdrawn, I earn what I would have without it.
15. Where accents are tested, take two uploaded answers to a question that differ only in accents, of
    which just one is in a group with `accents`. If an appeal marks either, no release is made unless
    that one earns less than the other, or nothing.
16. I'm only listed among the appeals while my own appeal is in force.
17. Where accents are tested, a wrong accent in one of the key's words leaves my other differences as
    they are, whatever alternatives the key has, and whatever articles I wrote. Only `different_words`
    is told from my answer as I wrote it (rule 7). That doesn't cover an answer that's taken for an
    accepted one with a misplaced space (rule 8).

## Other rules

- Answers are identical if they differ only in spare spaces (including one before `.,;:!?`), invisible
  characters, the shape of an apostrophe or how an accent is encoded. Capitals and punctuation are
  differences. So are the zero-width joiner and non-joiner, which are spelling in some scripts, and an
  accent or a prime that's typed for an apostrophe.
- The wrong form of a small letter, such as σ for ς, is `spelling`.
- An accent is any mark that Unicode can split from its letter, such as a tilde, a cedilla or an
  umlaut, or a stroke, bar or middle dot that's part of a Latin letter, as in "ŧ". Languages have no
  lists of accents. So "ɓ", "ғ", "қ" and the dotless "ı" are other letters, and a mark that's typed
  beside its letter, as in "a´" or "col·legi", is punctuation. A ruling can give those full points.
- A wrong accent may earn part of the points on a question that tests accents (rule 2).
- For rule 17, just the words that are charged get the key's accents. So for `(él|ella) trabaja`,
  "trabaja el" has `word_order`, and "ella trabajá el" has `articles`. An answer that could be put right
  in two ways is read by its words' neighbors, or else as the nearer. So for `(él|ella) comió el pan`,
  the spare word in "él èl comió el pan" is taken for "él".
- Where accents are tested, a word with another ending or a misspelling needs just the accented
  letters of the key's word, even if it's repeated, moved or optional. So "habla" for "habló" is a
  wrong accent. A missing or spare space isn't, as in "va àParis" for "il va à Paris".
- Rule 8 holds even if the word isn't in the nearest accepted answer, or the answer has it with the
  right accents too. A spare article is one like "el" in "él come el pan" for "él come pan".
- Where accents are tested, a word that may be one of the key's without its accent is a wrong accent,
  as is "esta" in "está en esta casa" for "está en casa". So is "el" in "come el pan", if the key has
  `[él]` and no "el" that it could stand for.
- Where rules 8 and 9 both fit, a word is taken for a wrong accent, unless its neighbors or its
  position show that it's right. So "il à Marie" for "il a parlé à Marie" has `accents`, and so has
  "tu gran hermano" for "tú y tu hermano".
- Where accents are tested, an added word is charged even if it only happens to be like one of the
  key's. "et" is like "été" with another ending, so "en été et en hiver" for "en été" has `accents`.
  The remedy is to add such an answer to the key.
- An accent is only tested as far as the key can tell. With `(está|estaba)`, "estas" is "estaba" with
  another ending, so a ruling can give it full points.
- Where the key has two words that differ by just an accent, each is known by its neighbors
  (README.md). Where accents are tested, a word with none of their neighbors stands for the one
  that's closest to its position, if the answer keeps the key's order.
- Word order and missing words are told by the letters alone, so that a wrong accent can't hide them.
  So for `él trabaja`, "el lunes trabaja él" has no `word_order`.
- A word that differs from the key's only by oe for œ, ae for æ or ss for ß, or the other way round,
  is `spelling`, however short it is, with any wrong accents or capitals listed too. "Oe" and "OE"
  both stand for "Œ". With another slip as well, as in "oeufs" for "œuf", it may be a different word.
- A blank or missing answer earns 0 and needs no ruling. One that waits for a ruling counts as 0 in a
  preview.
- A ruling is for a whole group on one question, and can't single out an answer or a student. It
  also covers answers that join the group later, through an upload or a new key.
- A group with no ruling of its own is marked from the rulings that fit it, or else from full points,
  less the scheme's costs for its other kinds. README.md has the steps.
- A scheme, a ruling or a withdrawal that would break rule 2 is refused whole, naming the first
  question at fault. A scheme that isn't empty needs `tested_accents` above 0, whatever the questions
  are, and that refusal names `deductions.tested_accents`.
- A deduction, like points or `pass_percent`, may be sent in quotes. It comes back with two decimals.
- An appeal gives an answer its points in place of its group's, and it then waits for no ruling. The
  answer stays in its group, whose own points don't change.
- An appeal's points go to everyone with an identical answer to that question, including one that's
  uploaded later (rule 1). The appeal still belongs to the student that it names. Only they are
  listed, and `"points":null` for anyone else leaves it alone.
- If several students have appeals in force for identical answers, the latest sets the points, and
  each is listed with those. When it ends, the latest that's left does (rule 14).
- An appeal ends for good when an upload gives its student an answer that isn't identical, or their
  answers are removed.
- An appeal of full points for a wrong accent is refused with `accent_ignored`, where accents are
  tested (rule 2).
- An appeal that would leave its own answer breaking rule 15 is refused with `accent_ignored`, unless
  the other answer still waits. Any other change that breaks it is saved, including the withdrawal of
  an appeal. Appeals keep their points, and releases are refused until it's put right.
- A release is refused for a stale preview first, then for a waiting answer, then for rule 15, and
  then for its approvals. A refusal for rule 15 names only the first two students at fault.
- An appeal that's kept through a new key isn't in force, or listed, while that key accepts the answer,
  or while it would give full points to a wrong accent that's tested. It can still be withdrawn, and
  otherwise comes back into force if a later key lets it.
- Withdrawing an appeal that isn't there is still a new revision. The question and the student have to
  exist.
- An answer is in a `different_words` group only if it has different words from every accepted
  answer. Otherwise its `nearest` is the nearest of those from which it has none.
- Answers with different words share one group, whatever else differs, apart from a tested accent.
- Replacing the key keeps a question's rulings and appeals, unless its points or `tests_accents`
  change or it's removed. Uploaded answers and the scheme are always kept.
- An upload replaces the answers that it gives, even with a blank, and keeps the others. If any of
  it is refused, none is saved. Students' ids are case-sensitive.
- A student passes with at least `pass_percent` of the possible points. Nothing is rounded.
- A student's answers can be removed only until they have a released grade.
- A grade is released when the head commits it. The head needn't open the preview: any reply with the
  exam's latest `revision` will do, and commits what `GET /preview` shows at that revision.
- A grade is lower if it has fewer points, a smaller share of the possible points, or a fail in place
  of a pass.
- An approval is for one regrade, and one for a student whose grade doesn't fall is refused. If the
  head won't approve one student, the whole regrade is refused (rule 1).
- An upgrade that groups answers differently is a new revision of every exam, so the head has to
  preview again (rule 4). Rulings stay with their groups, and an answer that moves earns what its new
  group does, or waits for a ruling. Saved keys are read again, so they accept what a new one would.
- A release that would change no grade is refused.
- Keys may be so long that an exam can't be marked in the 20 minutes that a request has (README.md).
- The department's administrator appoints course heads. Students have no accounts.
- Anyone may make an account, and its name isn't verified. Accounts, courses and exams are never
  deleted. An administrator sees no exams, unless they teach the course.
