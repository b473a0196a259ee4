# Reviews

## 2027-01-08, of the program at 2b4805f

### What I tried

I read the code, and drove the built server over HTTP. These showed no fault:

- Strangers, an administrator and a removed instructor, a repeated `Idempotency-Key`, and a kill and
  restart. Four callers settled appeals while two released grades, and each of the 184 releases
  matched its preview.
- Odd points, odd JSON, and spreadsheets with a byte order mark, stray quotes, short rows or
  repeated columns.
- Over 600,000 generated answers in odd scripts, with no panic.
- 1,000 students and 50 questions, with 495-byte answers or keys of 96 combinations. A preview or a
  release took at most 10 s, and a trial 23 s. Also 5,000 appeals, and 1,000 exams in a course.

I also read the groups of about 150 answers written by hand, in eight languages, and took appeals
through new keys and uploads. The bugs came from those.

### Bugs, worst first

Each exam has one question, worth 2 points.

**1. A tested accent is ignored if its word is run into the next, and the answer has another slip.**
The French key is `il est allé jusqu'à Paris`, with `tests_accents` true. s1 writes "il est allée
jusqua Paris", and s2 "il est allée jusquà Paris".

- Right: s1's group has `accents` and s2's doesn't, so s1 can't get full points. SPEC.md says that a
  tested accent is never ignored (NOTES.md, rule 2). The program does charge for it in "il est allé
  jusqua Paris" and in "il est allée jusqu'a Paris", so s1 gains by making one more mistake.
- Seen: both are in the group `punctuation, endings, missing_words`. A ruling of 2 on it is accepted,
  and both are released with full points. An appeal of 2 for s1 is accepted too. Likewise, for
  `il va à Paris`, "il vas aParis" and "il vas àParis" share a group with no `accents`.

**2. A spare article is charged as a wrong accent if it comes before the key's word.** The Spanish key
is `él trabaja`, with `tests_accents` true. The scheme is `articles` 0, `extra_words` 0 and
`tested_accents` 75. s1 writes "el lunes él trabaja", and s2 "él trabaja el lunes".

- Right: neither has `accents`, and both earn 2. Each wrote "él" as the key does, and only added "el
  lunes". NOTES.md lets a spare article off (rule 8), and README.md says that `accents` isn't about
  words that were added.
- Seen: s1 is in `accents, extra_words` and earns 0.5, while s2 earns 2. A ruling of 2 on s1's group
  and an appeal of 2 are both refused with `accent_ignored`. The same group is given to "la maison est
  là-bas" for the French `là-bas`, and to "as aulas começam às oito" for the Portuguese `às oito`.

**3. Where accents aren't tested, a word that's only left out or added is charged as a wrong accent.**
The Spanish key is `tú y tu hermano`, with `tests_accents` false. The scheme is `accents` 25,
`missing_words` 25 and `tested_accents` 75. s1 writes "tu hermano".

- Right: `missing_words`, and 1.5. A word that's left out never gives `accents` (NOTES.md, rule 9,
  which is for every question). With `tests_accents` true, the same answer has no `accents`.
- Seen: `accents, missing_words`, and 1. "el pan" for `él come el pan` has `accents` too. So has "il a
  été à Paris" for the French `à Paris`, which only adds words, and has every accent right.

**4. An appeal that isn't in force is listed, with someone else's points.** The French key is
`la voiture rouge`, with `tests_accents` true. s1 and s2 both write "le velo rouge". s2 gets an appeal
of 0.5, and then s1 one of 2. The key is replaced by `(la voiture|le vélo) rouge`.

- Right: `GET /appeals` lists only s2. NOTES.md says that an appeal isn't in force, or listed, while it
  would give full points to a wrong accent that's tested.
- Seen: it also lists s1, with 0.5, and that entry goes when s2's appeal is withdrawn. The grades are
  right.

### For the owner to decide

These follow README.md or NOTES.md, but could hurt someone. I saw each of them.

- **One student's appeal can undo another's.** s1 wins 1.5 for "l'auto rouge". s2 wrote the same, and
  is then given 0 on appeal. s1 now earns 0, and is listed with 0. The reply gives no warning. Should
  the second appeal be refused, or say whom else it changes?
- **An appeal can put a wrong accent above the right one.** For `le café`, with accents tested and a
  ruling of 1 on `articles`, "la café" earns 1, and "la cafe" can be given 1.99 on appeal.
- **A new key keeps or drops appeals without saying so.** Changing a question's points deletes them,
  and changing the points back doesn't restore them. But with the key changed from `la voiture rouge`
  to `le chien`, "l'auto rouge" keeps its 1.5.
- **An empty cell ends an appeal for good.** A spreadsheet with a blank for s1 erases their answer.
  Uploading the answer again doesn't bring the appeal back.
- **A badly misspelled word's accents aren't judged.** For `un éléphant`, with accents tested, a ruling
  on `different_words` can give "un elefan" full points.
- **An added word can be charged for an accent that it doesn't have.** For `en été`, with accents
  tested, "en été et en hiver" has `accents`, so only a new key can give it full points.

One more, which neither file mentions: **a number's comma or sign is only `punctuation`.** For
`3,5 euros`, a scheme in which punctuation is free gives "35 euros" full points, and "-3,5 euros" is in
the same group.

## 2027-01-08, a second review, of the program at 8e3f43e

The code is the same as in the review above, so its four bugs are still open.

### What I tried

I drove the built server over HTTP, where the review above hadn't. These showed no fault:

- Data saved by six earlier builds. Each opened with its rulings and released grades, and refused an
  old revision if the grouping had changed.
- A kill in the middle of a release, a data file that's cut short or has a flipped bit, and a second
  server on the same data. Also an upload, and a change of head, while a release was being marked.
- 600 releases of 1,000 grades, 51,150 rulings under a scheme, and courses full of long keys.
- Keys of 96 combinations with wrong answers of about 30 words. A preview took 13 s for 300 students
  and 20 questions, and 91 s for 1,000 and 50. Eight of the smaller at once held up no other caller.

I also made 9,000 answers from keys in six languages, by moving, adding or leaving out words, and
compared each with itself less one accent. Bugs 1 and 2 came from those.

### Bugs, worst first

Each exam has one question, which is worth 2 points and tests accents, and a pass at 50 percent.

**1. A wrong accent can earn more than the right one, if its word is optional and moved.** The Spanish
key is `[él] trabaja en Madrid`. The scheme is `articles` 10, `word_order` 60 and `tested_accents` 25.
s1 writes "trabaja él en Madrid", and s2 "trabaja el en Madrid".

- Right: s2 earns less than s1, since the accent is all that differs. The scheme's ticket (528b6c6)
  says that a tested accent costs points under any scheme. With the key `él trabaja en Madrid`, they
  earn 0.8 and 0.3.
- Seen: s1 is in `word_order`, and is released with 0.8 and a fail. s2 is in `accents, articles`, and
  is released with 1.3 and a pass. So s2's "el" counts both as "él" and as a spare article, and its
  place costs nothing. The same goes for "il habite depuis un an là" and "il habite depuis un an la",
  with the French key `il habite [là] depuis un an`.

**2. Moving a phrase is charged as a wrong accent, if the key has a word both with and without one.**
The French key is `il a mangé à la cantine`. The scheme is `word_order` 0 and `tested_accents` 75. s1
writes "à la cantine il a mangé", and s2 "a la cantine il à mange".

- Right: s1 is in `word_order` alone, and earns 2. Every accent is right. NOTES.md says that two such
  words are known by their neighbors, and "à" still comes before "la", and "a" between "il" and "mangé".
  For `il a mangé à midi`, "à midi il a mangé" does earn 2.
- Seen: both are in `accents, word_order`, and are released with 0.5 and a fail, though s2 has three
  wrong accents. A ruling of 2 and an appeal of 2 for s1 are both refused with `accent_ignored`. So
  too "às oito as aulas começam" has `accents` for the Portuguese `as aulas começam às oito`, and "con
  él el niño habló" for the Spanish `el niño habló con él`. s1 also has `accents` where they aren't
  tested. Unlike in bug 2 above, no word is added.

**3. An optional word can't be left out if it comes just after "¿" or an apostrophe.** The Spanish key
is `¿[tú] hablas español?`. The scheme is `punctuation` 25 and `tested_accents` 25. s1 writes "¿hablas
español?", and s2 "¿ hablas español?".

- Right: s1 earns 2, having only left out a word that the key calls optional. The key is written as
  README.md's `(le|un) [petit] café` is, and the space that's left over is dropped there, and before "?".
- Seen: the key accepts s2's answer and not s1's. s1 is in `punctuation`, and is released with 1.5,
  while s2 has 2. Likewise, the French `l'[ancienne] école` accepts "l' école" and not "l'école".

### For the owner to decide

I saw each of these. None breaks a rule in NOTES.md, but each could hurt someone.

- **Another word can pass as `punctuation`.** If that's free, "its cold" earns full points for
  `it's cold`. "were here" for `we're here`, and "il ma vu" for `il m'a vu`, are in that group too.
- **A pronoun that looks like an article is marked as one.** For `je le lui donne`, "je lui le donne"
  and "je lui donne" are only `articles`. If those are free, both earn full points, whatever
  `word_order` and `missing_words` cost.
- **The language `other` suits Chinese and Turkish badly.** For `我是学生` (I'm a student), "我不是学生"
  (I'm not a student) is only `spelling`, and "我是狗" (I'm a dog) only `endings`. For `iyi günler`, the
  right capital in "İyi günler" is charged as an accent, and the wrong one in "Iyi günler" isn't.
- **Changing a question's id blanks its answers.** With `q1` renamed `Q1` in a new key, the preview
  gives a right answer 0, and nothing waits. Before the first release, that needs no approval either.
- **A spreadsheet's repeated header becomes a student.** Two files joined into one add a student called
  `student`, who can't be removed once released. In a file with tabs, an answer that begins with `"`
  and a later one that ends with it become one answer, and the later student is left out unannounced.
