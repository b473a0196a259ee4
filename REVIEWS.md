# Reviews

## 2027-01-08, of the program at 2b4805f

### What I tried

I read the code, and drove the built server over HTTP. These showed no fault:

- Strangers, an administrator and a removed instructor, a repeated `Idempotency-Key`, and a kill and
  restart. Four callers settled appeals while two released grades, and each of the 184 releases
  matched its preview.
- Odd points, odd JSON, and spreadsheets with a byte order mark, stray quotes, short rows or
  repeated columns.
- Over 600,000 generated answers in odd scripts, with no panic.
- 1,000 students and 50 questions, with 495-byte answers or keys of 96 combinations. A preview or a
  release took at most 10 s, and a trial 23 s. Also 5,000 appeals, and 1,000 exams in a course.

I also read the groups of about 150 answers written by hand, in eight languages, and took appeals
through new keys and uploads. The bugs came from those.

### Bugs, worst first

Each exam has one question, worth 2 points.

**1. A tested accent is ignored if its word is run into the next, and the answer has another slip.**
The French key is `il est allé jusqu'à Paris`, with `tests_accents` true. s1 writes "il est allée
jusqua Paris", and s2 "il est allée jusquà Paris".

- Right: s1's group has `accents` and s2's doesn't, so s1 can't get full points. SPEC.md says that a
  tested accent is never ignored (NOTES.md, rule 2). The program does charge for it in "il est allé
  jusqua Paris" and in "il est allée jusqu'a Paris", so s1 gains by making one more mistake.
- Seen: both are in the group `punctuation, endings, missing_words`. A ruling of 2 on it is accepted,
  and both are released with full points. An appeal of 2 for s1 is accepted too. Likewise, for
  `il va à Paris`, "il vas aParis" and "il vas àParis" share a group with no `accents`.

**2. A spare article is charged as a wrong accent if it comes before the key's word.** The Spanish key
is `él trabaja`, with `tests_accents` true. The scheme is `articles` 0, `extra_words` 0 and
`tested_accents` 75. s1 writes "el lunes él trabaja", and s2 "él trabaja el lunes".

- Right: neither has `accents`, and both earn 2. Each wrote "él" as the key does, and only added "el
  lunes". NOTES.md lets a spare article off (rule 8), and README.md says that `accents` isn't about
  words that were added.
- Seen: s1 is in `accents, extra_words` and earns 0.5, while s2 earns 2. A ruling of 2 on s1's group
  and an appeal of 2 are both refused with `accent_ignored`. The same group is given to "la maison est
  là-bas" for the French `là-bas`, and to "as aulas começam às oito" for the Portuguese `às oito`.

**3. Where accents aren't tested, a word that's only left out or added is charged as a wrong accent.**
The Spanish key is `tú y tu hermano`, with `tests_accents` false. The scheme is `accents` 25,
`missing_words` 25 and `tested_accents` 75. s1 writes "tu hermano".

- Right: `missing_words`, and 1.5. A word that's left out never gives `accents` (NOTES.md, rule 9,
  which is for every question). With `tests_accents` true, the same answer has no `accents`.
- Seen: `accents, missing_words`, and 1. "el pan" for `él come el pan` has `accents` too. So has "il a
  été à Paris" for the French `à Paris`, which only adds words, and has every accent right.

**4. An appeal that isn't in force is listed, with someone else's points.** The French key is
`la voiture rouge`, with `tests_accents` true. s1 and s2 both write "le velo rouge". s2 gets an appeal
of 0.5, and then s1 one of 2. The key is replaced by `(la voiture|le vélo) rouge`.

- Right: `GET /appeals` lists only s2. NOTES.md says that an appeal isn't in force, or listed, while it
  would give full points to a wrong accent that's tested.
- Seen: it also lists s1, with 0.5, and that entry goes when s2's appeal is withdrawn. The grades are
  right.

### For the owner to decide

These follow README.md or NOTES.md, but could hurt someone. I saw each of them.

- **One student's appeal can undo another's.** s1 wins 1.5 for "l'auto rouge". s2 wrote the same, and
  is then given 0 on appeal. s1 now earns 0, and is listed with 0. The reply gives no warning. Should
  the second appeal be refused, or say whom else it changes?
- **An appeal can put a wrong accent above the right one.** For `le café`, with accents tested and a
  ruling of 1 on `articles`, "la café" earns 1, and "la cafe" can be given 1.99 on appeal.
- **A new key keeps or drops appeals without saying so.** Changing a question's points deletes them,
  and changing the points back doesn't restore them. But with the key changed from `la voiture rouge`
  to `le chien`, "l'auto rouge" keeps its 1.5.
- **An empty cell ends an appeal for good.** A spreadsheet with a blank for s1 erases their answer.
  Uploading the answer again doesn't bring the appeal back.
- **A badly misspelled word's accents aren't judged.** For `un éléphant`, with accents tested, a ruling
  on `different_words` can give "un elefan" full points.
- **An added word can be charged for an accent that it doesn't have.** For `en été`, with accents
  tested, "en été et en hiver" has `accents`, so only a new key can give it full points.

One more, which neither file mentions: **a number's comma or sign is only `punctuation`.** For
`3,5 euros`, a scheme in which punctuation is free gives "35 euros" full points, and "-3,5 euros" is in
the same group.
