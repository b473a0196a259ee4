# Notes

## Rules that must always hold

1. If I wrote the same answer to a question as another student, I get the same points for it.
2. On a question that tests accents, a wrong accent never earns full points, even by an appeal. My
   group earns less than the same group without `accents`, or nothing, whatever mix of scheme and
   rulings marks the two, and even if either is still empty. If my answer has `accents`, an uploaded
   one without that kind differs from it only in accents, and an appeal marks either, no release is made
   unless mine earns less than the other, or nothing.
3. My released grade only changes when the head releases a regrade, and is only lowered if the head
   approved that for me, by name, in that regrade. It is never taken away.
4. What the head commits is exactly what the head previewed, and no grade is released while an
   answer is waiting for a ruling.
5. An answer that the key accepts earns full points, and no answer earns more. If I only leave out a
   word that the key calls optional, it accepts my answer, unless that word touches a quotation mark
   or a bracket.
6. Only a course's head and instructors see or change its exams, and only its head commits grades.
7. Adding an optional word or an alternative to a key never moves my answer into a `different_words`
   group.
8. Where accents are tested, if I write a word of the key with its own letters and the wrong accents,
   my group has `accents`, unless the word is a spare article. That holds whatever else I added or left
   out, and even if the word is optional, moved, run into another of the key's, written rightly as
   well, or not in the nearest accepted answer. A wrong accent leaves my other differences as they
   are, except that `different_words` is told from my answer as I wrote it (rule 7).
9. A word that I left out, or one of mine that's like none of the key's, never puts me in a group
   with `accents`. The key's own words with a missing or spare space are still the key's. Nor am I
   charged for an accent just because I moved a phrase or added an article, within the limits that
   README.md gives.
10. The scheme never overrides a ruling on my group, and a kind that it doesn't list is only decided by
    a ruling that names that kind. If it says that a kind costs nothing, and no ruling on the question
    names it, my group earns the same with it as without it.
11. While my appeal is in force, no ruling or scheme changes what my answer earns, and only then am I
    listed among the appeals. Once it's withdrawn, I earn what I would have without it.

Rules 2, 8 and 9 share one limit. An answer with just the letters of an accepted one may be taken for
that one with a misplaced space, even if I meant other words.

## Other rules

### Answers and groups

- Answers are identical if they differ only in spare spaces (including one before `.,;:!?`), invisible
  characters, the shape of an apostrophe or how an accent is encoded. Capitals and punctuation are
  differences. So are the zero-width joiner and non-joiner, which are spelling in some scripts, and an
  accent or a prime that's typed for an apostrophe.
- A word is `spelling`, however short it is, if it only has the wrong form of a small letter, such as σ
  for ς, or has oe for œ, ae for æ or ss for ß, or the other way round. Any wrong accents or capitals
  are listed too, and "Oe" and "OE" both stand for "Œ". With another slip as well, as in "oeufs" for
  "œuf", it may be a different word.
- Answers with different words share one group, whatever else differs, apart from a tested accent.
- If any of an upload is refused, none is saved. Students' ids are case-sensitive.

### Accents

- An accent is any mark that Unicode can split from its letter, such as a tilde, a cedilla or an
  umlaut, or a stroke, bar or middle dot that's part of a Latin letter, as in "ŧ". Languages have no
  lists of accents. So "ɓ", "ғ", "қ" and the dotless "ı" are other letters, and a mark that's typed
  beside its letter, as in "a´" or "col·legi", is punctuation. A ruling can give those full points.
- Where accents are tested, a word with another ending or a misspelling needs just the accented
  letters of the key's word, even if it's repeated, moved or optional. So "habla" for "habló" is a
  wrong accent, but "va àParis" for "il va à Paris" isn't. That only goes as far as the key can tell.
  With `(está|estaba)`, "estas" is "estaba" with another ending, so a ruling can give it full points.
- Where accents are tested, a word that could fall under rule 8 or rule 9 is charged, unless its
  neighbors or its position show that it's right. If it has none of the neighbors of the key's words
  that it could be, and the answer keeps the key's order, it stands for the closest. The remedy for an
  unfair charge is to add the answer to the key. All of these have `accents`:
  - "está en esta casa" for `está en casa`
  - "come el pan" for `[él] come pan`
  - "il à Marie" for `il a parlé à Marie`
  - "tu gran hermano" for `tú y tu hermano`
  - "en été et en hiver" for `en été`, since the added "et" is like "été" with another ending
- An answer's other differences are found with just its charged words put right (rule 8). So for
  `(él|ella) trabaja`, "trabaja el" has `word_order`, and "ella trabajá el" has `articles`. One that
  could be put right in two ways is read by its words' neighbors, or else as the nearer. So for
  `(él|ella) comió el pan`, the spare word in "él èl comió el pan" is taken for "él". Word order and
  missing words are told by the letters alone, so for `él trabaja`, "el lunes trabaja él" has no
  `word_order`.

### Schemes and appeals

- A scheme, a ruling or a ruling's withdrawal that would leave a group breaking rule 2 is refused whole,
  naming the first question at fault. A scheme that isn't empty needs `tested_accents` even if no
  question tests them, and that refusal names `deductions.tested_accents`.
- A deduction, like points or `pass_percent`, may be sent in quotes. It comes back with two decimals.
- An appeal belongs to the student that it names, though its points go to every identical answer, even
  one that's uploaded later. So `"points":null` for anyone else leaves it alone. Of several in force for
  identical answers, the latest that's left sets the points, and each is listed with those. Withdrawing
  one that isn't there is still a new revision, but the question and the student have to exist.
- An appeal that's kept through a new key isn't in force while that key accepts the answer, or while it
  would give full points to a wrong accent that's tested. It can still be withdrawn, and otherwise
  comes back into force if a later key lets it.

### Grades and releases

- An answer that waits counts as 0 in a preview. A score isn't rounded to see whether it passes.
- The head needn't open the preview. Any reply with the exam's latest `revision` will do, and commits
  what `GET /preview` shows at that revision.
- A release is refused for a stale preview first, then for a waiting answer, then for an appeal that
  breaks rule 2, and then for its approvals. Such an appeal keeps its points meanwhile, and the refusal
  names only the first two students at fault.
- An upgrade that groups answers differently is a new revision of every exam, so the head has to
  preview again (rule 4). Rulings stay with their groups, and an answer that moves earns what its new
  group does, or waits for a ruling. Saved keys are read again, so they accept what a new one would.

### Accounts

- An account's name isn't verified, and students have no accounts. Accounts, courses and exams are
  never deleted. An administrator sees no exams, unless they teach the course.
