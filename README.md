# Language test regrading

This is an HTTP service for a language department that marks many short written answers. An
instructor uploads a key and the students' answers. The service groups those that the key doesn't
accept by how they differ from it, such as by accents or word order, so that one ruling marks a whole
group. A marking scheme can mark the groups instead, and an appeal gives one answer its own points.
The course head previews the scores and pass results, and then releases the marks or a later regrade.

## The three promises

SPEC.md makes three promises. The first and the last are proved, and the second is proved in part.

1. **Identical answers to a question earn identical points.** This is proved for draft grades and for
   released ones. Which answers count as identical, such as two that differ by a spare space, is only
   tested.
2. **An accent is never ignored on a question that tests it.** It's proved that a wrong accent never
   earns full points once it's found, whatever the rulings, the scheme and the appeals are, and that
   the plainest kinds are always found. Finding the rest is only tested, and
   [some are missed](#the-fine-print-on-accents).
3. **A regrade can't lower a released grade without the head's approval for that student.** This is
   proved for every route, and it's checked again on each write. Signing in and reading the head's
   request are only tested.

[The last section](#whats-proved-and-whats-only-tested) has the details, and NOTES.md lists the rules
that must always hold.

## Running it

Build the server, and start it with a name and a password for the department's administrator.

    stet build
    ADMIN_NAME=office ADMIN_PASSWORD='a long password' tmp/main

It listens on `HOST` (127.0.0.1) and `PORT` (8080), and keeps its data in the folder `DATA` (data).
Back that up before an upgrade, since an earlier build may not open it afterwards.

Run the rest of this example in another shell. Ann makes an account, and the administrator creates a
course with her as its head.

```sh
api() { path=$1; shift; curl -s -H "Authorization: Bearer $token" "127.0.0.1:8080$path" "$@"; echo; }
field() { sed "s/.*\"$1\":\"\([^\"]*\)\".*/\1/"; }

ann=$(curl -s 127.0.0.1:8080/join --json '{"name":"ann","password":"her own password"}' | field token)
token=$(curl -s 127.0.0.1:8080/login --json '{"name":"office","password":"a long password"}' | field token)
course=/courses/$(api /courses --json '{"name":"French 1","head":"ann"}' | field id)
token=$ann
```

Ann uploads a key and four answers. The key accepts that of s1. Those of s2 and s4 are in the group
`accents`, and that of s3 is in `articles`.

```sh
exam=$course/exams/$(api $course/exams --json '{"title":"Quiz","language":"french","pass_percent":50,
  "questions":[{"id":"q1","key":"(le|un) [petit] café","points":2,"tests_accents":true}]}' | field id)
api $exam/responses.csv -H 'Content-Type: text/csv' --data-binary 'student,q1
s1,un café
s2,le cafe
s3,la café
s4,un petit cafe'
api $exam/groups
```

She rules on both groups, and previews the grades, which are 2, 1, 1.5 and 1. Then she releases them,
by the `revision` that the preview gave.

```sh
api $exam/rulings --json '{"rulings":[{"question":"q1","differences":["accents"],"points":1},
  {"question":"q1","differences":["articles"],"points":1.5}]}'
api $exam/preview
api $exam/releases --json '{"revision":3}'
```

A stricter ruling on accents would lower two released grades, so that regrade needs her approval for
each of those students.

```sh
stricter='{"rulings":[{"question":"q1","differences":["accents"],"points":0.5}]}'
api $exam/rulings/preview --json "$stricter"
api $exam/rulings --json "$stricter"
api $exam/releases --json '{"revision":5}'   # refused: approval_needed
api $exam/releases --json '{"revision":5,"approve_lower":["s2","s4"]}'
api $exam/grades
```

Two papers come in late, and a scheme marks them with no new ruling. Then s6 wins an appeal, and gets
1.75 in place of the group's 1.

```sh
api $exam/responses.csv -H 'Content-Type: text/csv' --data-binary 'student,q1
s5,La café
s6,le cafés'
scheme='{"deductions":{"capitals":0,"endings":50,"tested_accents":25}}'
api $exam/scheme/preview --json "$scheme"
api $exam/scheme -X PUT --json "$scheme"
api $exam/preview   # s5 has 1.5, from the ruling on articles, and s6 has 1
api $exam/appeals --json '{"student":"s6","question":"q1","points":1.75}'
api $exam/appeals
api $exam/releases --json '{"revision":9}'
```

## Marking an exam

### Keys

In a key, `[…]` is optional, `|` separates alternatives, `(…)` encloses them, and `\` makes the next
character an ordinary one. Brackets can be nested, or inside a word, as in `(l'|cette )ami[e]`.

An optional word that comes just after "¿" or "¡", or an apostrophe in French or Italian, is left out
with the space after it, so `l'[ancienne] école` accepts "l'école". One that touches a quotation mark
or a bracket of the answer's leaves its space behind, so `«[très] bon»` accepts "« bon»" and not
"«bon»". To avoid that, put the space inside the square brackets, as in `«[très ]bon[ marché]»`.

Replacing the key keeps a question's rulings and appeals, unless the question is removed, or its points
or `tests_accents` change. The uploaded answers and the scheme are always kept.

### Answers and groups

An upload replaces the answers that it gives, even with a blank, and keeps the others. An answer that
the key accepts earns full points, and a blank or missing one earns 0. Any other is in a group.

A group is a question's answers that have the same kinds of difference from their nearest accepted
answer. The kinds are `accents`, `capitals`, `punctuation`, `articles`, `word_order`, `endings`,
`spelling`, `missing_words`, `extra_words` and `different_words`. The exam's `language` says what the
articles and endings are. It's `dutch`, `english`, `french`, `german`, `italian`, `portuguese`,
`spanish` or `other`. An accepted answer from which the student's has different words is only the
nearest if they all are like that.

A ruling gives its points to a whole group on one question, including answers that join the group
later, through an upload or a new key. It can't single out an answer or a student.

### The scheme

A scheme lists a deduction for any of the kinds. Each is a percent of a question's full points, from 0
to 100, with up to two decimals. The one for `accents` is for the questions that don't test accents,
and `tested_accents` for those that do. A kind's cost is its deduction, rounded up to a hundredth of a
point, and an answer pays it once. A group with its own ruling earns that. For any other:

1. Find the question's rulings that fit it. One fits if the group has all of its kinds, and the scheme
   lists all the group's other kinds.
2. Drop any whose kinds are all in another that fits.
3. From each that's left, subtract the costs of the group's other kinds. The group earns the lowest.
4. If no ruling fits, but the scheme lists all the group's kinds, subtract their costs from full points.
5. Otherwise it waits for a ruling, and holds up a release.

Nothing earns less than 0. A scheme, a ruling or a withdrawal that would make a tested accent free is
refused with `accent_ignored`. So is a scheme that isn't empty and has no `tested_accents` above 0.

### Appeals

An answer with an appeal earns its points, whatever its group earns, and waits for no ruling. So does
any other student's identical answer, since those always earn the same. An appeal is refused with
`over_full_points` if it gives more than the question is worth, with `nothing_to_appeal` if the answer
is blank, missing or accepted, and with `accent_ignored` if it gives full points to a wrong accent
that's tested. It ends for good if an upload gives the student a different answer, or their answers
are removed. If a new key accepts the answer, that earns full points.

Where accents are tested, two uploaded answers may differ in nothing but accents, with just one in a
group that has `accents`. If neither waits, and an appeal marks either, that one has to earn less than
the other, or nothing. An appeal that would leave its own answer breaking this is refused with
`accent_ignored`. Any other change is saved, and then releases are refused until it's put right. Both
refusals have the question as their `field`, and name a student with each answer. A preview doesn't
warn of it.

### Releases

Only the head releases grades, and only once no answer waits. A grade counts as lower if it has fewer
points, a smaller share of the possible points, or a fail in place of a pass. A regrade has to name
just the students whose grades fall in `approve_lower`, or else all of it is refused. An approval is
for that one regrade. A release that would change no grade is refused too.

## What to watch out for

The service compares letters and words, and doesn't know what they mean. So read `GET /groups` before
a release, even if the scheme has marked everything. These examples are for a question worth 2 points.

- **A number's comma or sign is only `punctuation`.** For `3,5 euros`, "35 euros" and "-3,5 euros" earn
  full points if punctuation is free, while "3,6 euros" has `different_words`. Rule on that question's
  `punctuation` group, or give the wrong numbers their points by appeals.
- **A pronoun that looks like an article is marked as one.** For `je le lui donne`, "je lui donne" and
  "je lui le donne" are only `articles`, whatever `missing_words` and `word_order` cost. Rule on that
  question's `articles` group.
- **A scheme can reward the opposite of the key.** For `le café est noir`, "le café n'est pas noir" is
  `punctuation, extra_words`, and earns 1.5 with no ruling if those cost 0 and 25 percent. Leave
  `extra_words` out of the scheme, so that such answers wait for you, or use an appeal.
- **Other words can pass for a misplaced space.** An answer with just the letters of an accepted one
  may be taken for that one, whatever the student meant. For `(él|ella) ve`, "el la ve" is only
  `punctuation`, so it earns more than "él la ve", which has `accents` too. The key `(él|ella) [la] ve`
  accepts the second, but leaves the first where it is. An appeal can set that one's points.
- **The language `other` suits Chinese and Turkish badly.** Without spaces, a sentence is one word, so
  for `我是学生` (I'm a student), "我不是学生" (I'm not a student) is only `spelling`. For `iyi günler`,
  the right capital in "İyi günler" is charged as an accent, and the wrong one in "Iyi günler" isn't.
  Add such right answers to the key, and use appeals where a group mixes good answers with bad ones.
- **A ruling that only repeats the scheme can lower another group.** For `le café noir`, with `articles`
  at 25 percent and `endings` at 50, "la café noirs" earns 0.5. A ruling of 2 on `endings` lifts it to
  1.5. A further ruling of 1.5 on `articles` takes it back to 0.5, since the lowest result counts.
  Withdraw that ruling, or rule on the group that has both kinds.
- **A later appeal can lower an earlier one's points.** If two students wrote identical answers, both
  earn what the latest appeal gives, and its reply doesn't warn of that. Look at `GET /appeals` first.
  Withdrawing the later appeal brings the earlier points back.
- **A blank cell ends an appeal for good,** since it replaces the student's answer. Uploading the answer
  again doesn't bring the appeal back, so you have to settle it again. Leave out the rows and columns
  that you don't mean to change.
- **Changing a question's id blanks its answers.** If a new key calls `q1` `Q1`, everyone gets 0 for it,
  and nothing waits. Changing the id back restores the answers, but not the rulings or appeals.
- **A spreadsheet's repeated header becomes a student** called `student`, as when two files are joined.
  `DELETE /responses/student` removes them, but only until they have a released grade.
- **Stray quotes can swallow rows in a file with tabs.** An answer that begins with `"` runs on to a
  later one that ends with it, and the students in those later rows are left out with no warning. Put
  such an answer in quotes and double its own, or upload JSON. Check `students` in the preview too.

## Routes

A refusal is `{"error": CODE, "message": …}`, with a `field` if one input, question or student is at
fault. A write that repeats an `Idempotency-Key` header gets its first reply.

| Route | Who | What |
|-|-|-|
| `POST /join`, `/login`, `/logout` | anyone | Accounts. A new one has no courses |
| `POST /courses` | administrator | `{name, head}` |
| `PUT /courses/:course/head` | administrator | `{head}` |
| `GET /courses` | signed in | The caller's courses, or all of them for an administrator |
| `PUT /courses/:course/instructors` | head | `{instructors}`, the whole list of account names |
| `GET`, `POST /courses/:course/exams` | head, instructor | Lists the exams, or adds one |

The rest are under `/courses/:course/exams/:exam`, for the course's head and instructors.

| Route | What |
|-|-|
| `GET`, `PUT` | Shows the key and the answers that it accepts, or replaces it |
| `POST /responses` | `{"responses":[{"student":"s1","answers":{"q1":"…"}}]}` |
| `POST /responses.csv` | The same from a UTF-8 file, with a `student` column and one for each question |
| `GET`, `DELETE /responses/:student` | One student's answers |
| `GET /groups` | Each question's groups, with their answers, students and `points`. Their `source` is `"ruling"` for the group's own, `"scheme"` for any other points, or null while it waits. An empty group is only listed if it has its own ruling. Appeals make no difference here |
| `POST /rulings/preview` | What some rulings would do to the draft grades. It saves nothing, so it has no `revision` to release |
| `POST /rulings` | Saves rulings. `"points":null` withdraws one |
| `GET`, `PUT /scheme` | `{deductions}` is the whole marking scheme. Empty `deductions` remove it |
| `POST /scheme/preview` | What a scheme would do to the draft grades. It saves nothing, and refuses what `PUT` would |
| `POST /appeals` | `{student, question, points}` settles an appeal, or replaces one. `"points":null` withdraws it |
| `GET /appeals` | The appeals in force, by question and then student, each with its tidied `answer` and the `points` that it earns |
| `GET /preview` | Every draft grade that differs from the released one, who `needs_approval`, and the `revision` |
| `POST /releases` | Head only. `{revision, approve_lower}` commits that revision's grades |
| `GET /releases` | Who released what and when, and whose lower grades they approved |
| `GET /grades` | The released grades, with each answer's points |

## Limits

An exam has up to 50 questions and 1,000 students, and a course has up to 1,000 exams. A key or an
answer has up to 500 bytes, a key up to 100 combinations, and an upload of answers or rulings up to
8 MiB. A question is worth up to 1,000 points, in hundredths.

Previewing 50,000 different ten-word answers takes a few seconds. At worst, one answer takes a second
or two. Marking gives up after 20 minutes, which a large exam can reach if its keys and answers are
near their limits.

Appeals are saved with their exam, so each one writes the earlier ones again, which takes much disk if
there are thousands. An appeal also marks every answer that differs from its own only in accents. That
took 48 s for 40 of the worst, which had nearly 180 words that each might have had a wrong accent.

## The fine print on accents

Where accents are tested, the kind `accents` is about how the key's words were written, and not about
words that were added, left out or replaced. A word is like one of the key's if it has the same
letters, another ending or a misspelling. A misspelling is one slip: a letter that's wrong, added or
left out, or two that are swapped, if the longer word has at least four letters, or two in place of
one, if it has five. A word that's misspelled any worse is simply another word, and its accents
aren't judged. So for "éléphant", "elefant" has `accents`, and "elefan" is only `different_words`.

Words of the key that are run together or split are judged as if they had the key's spaces, so for
`il va à Paris`, "il vas aParis" has `accents`. They need just the key's letters, so "aPariss" is
another word, and so is "ella" for `él la ve` if the answer has "la" as well. Since short words meet
by chance, a split word needs four letters, and a part that's neither an article nor one of the key's
words. Four letters are also needed in one of two words that aren't neighbors in the key, or in one
that's run into an article which the answer has as well, unless their accents are right.

An answer with just the letters of an accepted one may be taken for that one with a misplaced space,
even if the student meant other words. That can hide a wrong accent or charge a right one, as with
"el la ve" and "él la ve" [above](#what-to-watch-out-for), and it comes before the rules below.

Words that differ only by an accent, such as "a" and "à", are known by their neighbors, whether or not
accents are tested. They're paired with the key's so as to keep the most neighbors, and the next word
counts for more than the one before. If that doesn't tell, they're taken as written. So for `tú y tu
hermano`, "tu hermano y tú" has no `accents`. But "tú hermano y tu" has, even if the student only
meant to move "hermano".

An article with the letters of one of the key's words stands for that word, unless the answer has
the word as well, or an alternative to it. So for `él trabaja`, "el lunes él trabaja" has no
`accents`, and "trabaja el lunes" has, even if "él" is optional. Where the answer has both words, the
article is only charged if it has the other's place, as in "él lunes el trabaja".

## What's proved and what's only tested

Each statement here is proved, unless it says that something is only tested.

### Marks

- A draft has a grade for every student with uploaded answers, and for nobody else. It has a mark
  for each question, which is from that student's own paper, by the current key, scheme, rulings and
  appeals. Finding the answer in the paper is only tested, as is saving an upload, a scheme, a ruling
  or an appeal.
- Identical answers to a question earn identical points in a draft. Which answers are tidied into
  identical ones is only tested.
- A total is the sum of its marks, and never more than the sum of the questions' points. A student
  passes exactly if the total reaches `pass_percent` of that.
- An answer that the key accepts earns full points, and none earns more. Reading the key is only
  tested. Any other answer earns 0 if it's blank, and otherwise just what an appeal gives it, or else
  what its group does.
- A group earns its own ruling, or else earns or waits just as the scheme's five steps say. With no
  scheme, it waits unless it has its own ruling. With a kind that the scheme doesn't list, it waits
  unless a ruling names that kind.
- If a kind costs nothing, and no ruling on the question names it, a group earns the same with it as
  without it. Alone, it earns full points.
- An answer is in a `different_words` group exactly if it has different words from every accepted
  answer, so accepting more answers never moves it there. Otherwise it's compared with one from which
  it has none, or would have none with the right accents. Telling whether two phrases have different
  words, putting accents right and picking the nearest of the rest are only tested.

### Tested accents

These are for a question that tests accents. Where they aren't tested, nothing is proved about which
answers have `accents`.

- A group with `accents` earns nothing, or else less than full points and less than the same group
  without `accents`, whether rulings or the scheme mark the two. For this rule and the one on a kind
  that costs nothing, it's only tested that an earlier build saved its rulings in the form they need.
- A wrong accent that's found never earns full points, even by an appeal. These are always found:
  - a word of the key with accents that the key never gives it, unless that makes it an article
  - a wrong, missing or misplaced accent in an answer that has just the letters of an accepted one
  - in any other answer, a word that's like some of the key's, but has the accented letters of none of
    them, unless it may be a spare article, or its only fault is a missing or spare space

  That's in the answer once its spaces are mended, and for the first, as it was written too. Mending
  them is only tested.
- An answer has no `accents` if each of its words is either like none of the key's, or written just as
  all of those that it's like. That doesn't cover an answer with just the letters of an accepted one,
  or with words of the key that are run together or split.
- That every wrong accent is found, and no right one is charged, isn't proved, and isn't so past the
  fine print's limits. Recognizing letters, accents, like words, spare articles and faulty spaces is only
  tested. So is judging a misplaced accent in a word with another slip, and a word that the key or the
  answer has both with and without an accent, as after a move or an added article.
- The first rule here compares groups. That a wrong accent leaves an answer's other differences as
  they are, so that the answer itself earns less, is only tested. An answer that could be put right in
  two ways has the differences of one of them.

### An appeal's points

- When an appeal is settled, its answer earns its points, and no ruling or scheme changes that. A later
  appeal for an identical answer does, even if it's another student's.
- An appeal's points only go to answers that are identical to the one that it's for.
- A withdrawn appeal leaves no trace on its question.
- The rules above on full points and on identical answers hold with appeals too. Those on a group's
  points don't.
- Where accents are tested, no release is made while an appeal leaves an answer with `accents` earning
  something, and as much as one without that differs from it only in accents. Telling which answers
  differ only in accents is only tested, as are refusing such an appeal and whom a refusal names.
- Only tested are finding the student's answer, what an upload, a removal or a new key does to
  appeals, and what `GET /appeals` lists. So is that no fair appeal is refused, and that settling or
  withdrawing one leaves the rulings and the other questions alone.

### Previews and releases

- A grade counts as lower exactly if it has fewer points, a smaller share of the possible points,
  or a fail in place of a pass.
- A preview lists just the grades and marks that would change, as they are before and after, and
  counts the passes. `needs_approval` has just the students whose released grade would be lower.
  `waiting` is 0 only if no answer waits, but its exact count is only tested.
- A release is made exactly if the revision that the head gives is still the exam's, no answer
  waits for a ruling, no appeal breaks the rule on accents above, some grade changes, and the head
  approves just the students whose grades fall. The exam's released grades are then those of the draft,
  and no other exam's change.
- If the data is the same as at the preview, a release changes just what that showed, and its
  approvals are its `needs_approval`. That the revision guards the time between the two follows from
  the first rule below, but that last step is only tested.

### Every route

These also cover any route that's added later. The store also checks the first four on each write.

- Each change to a key, a scheme, a ruling, an appeal or an answer, and each release, is a new
  revision by one of the course's teachers.
- No route takes a released grade away, removes its student from the exam, or changes it outside a
  new release by the course's head. If it's lower, that release lists the student as approved.
- No grade is released with an answer that waits for a ruling.
- Only an administrator appoints a head, and only the head changes a course's instructors.
- Identical answers have identical points among an exam's released grades. This rests on a check in
  every release, that its draft has everyone who already has a grade. It holds from an empty store,
  and of any exam from its next release. An upgrade that tidies more answers into identical ones
  leaves their grades alone until then.

### Privacy

- `access.read` and `access.write` give anyone who doesn't teach a course the same 404 as if it didn't
  exist, whatever it holds, and change nothing. package.stet makes every route use those, apart from
  the ones for accounts and in src/courses.stet. It also makes them take an `access.Insider`, whose
  only refusal is that 404. That this comes before the request is parsed is only tested.
- The exams, answers, drafts, grades and releases that a teacher reads all come from the course that
  they were admitted to.
- Only tested are the routes for accounts and courses, signing in, a repeated `Idempotency-Key`, and
  that the refusal of a teacher's write says nothing of another course. Nothing checks whether a
  reply's timing gives something away.

The proofs are about calls that return, and take the store's word for its tables. They stop short of
HTTP: reading a request, passing its values on and writing the reply are tested, partly against a
plain model in src/model.tests. Everything else is only tested too. That includes the rest of the
grouping, what `GET /groups` shows, trials of rulings and schemes, that no fair ruling or scheme is
refused, and that a release survives races and crashes.
