# Language test regrading

An HTTP service for marking short written answers. An instructor uploads a key and the students'
answers. Those that the key doesn't accept are grouped by how they differ from it, and each group
gets one ruling. The course head previews the scores and pass results, and then releases the marks
or a later regrade. NOTES.md has the rules and the open questions.

## Running it

    stet build
    ADMIN_NAME=office ADMIN_PASSWORD='a long password' tmp/main

It listens on `HOST` (127.0.0.1) and `PORT` (8080), and keeps its data in the folder `DATA` (data).
Back that up before an upgrade, since an earlier build may not open it afterwards.
The administrator creates courses and names their heads. In another shell:

```sh
api() { path=$1; shift; curl -s -H "Authorization: Bearer $token" "127.0.0.1:8080$path" "$@"; echo; }
field() { sed "s/.*\"$1\":\"\([^\"]*\)\".*/\1/"; }

ann=$(curl -s 127.0.0.1:8080/join --json '{"name":"ann","password":"her own password"}' | field token)
token=$(curl -s 127.0.0.1:8080/login --json '{"name":"office","password":"a long password"}' | field token)
course=/courses/$(api /courses --json '{"name":"French 1","head":"ann"}' | field id)

token=$ann
exam=$course/exams/$(api $course/exams --json '{"title":"Quiz","language":"french","pass_percent":50,
  "questions":[{"id":"q1","key":"(le|un) [petit] café","points":2,"tests_accents":true}]}' | field id)
api $exam/responses.csv -H 'Content-Type: text/csv' --data-binary 'student,q1
s1,un café
s2,le cafe
s3,la café
s4,un petit cafe'

api $exam/groups
api $exam/rulings --json '{"rulings":[{"question":"q1","differences":["accents"],"points":1},
  {"question":"q1","differences":["articles"],"points":1.5}]}'
api $exam/preview
api $exam/releases --json '{"revision":3}'

# A stricter regrade, which lowers two grades.
stricter='{"rulings":[{"question":"q1","differences":["accents"],"points":0.5}]}'
api $exam/rulings/preview --json "$stricter"
api $exam/rulings --json "$stricter"
api $exam/releases --json '{"revision":5}'   # refused: approval_needed
api $exam/releases --json '{"revision":5,"approve_lower":["s2","s4"]}'
api $exam/grades
```

## Routes

A refusal is `{"error": CODE, "message": …}`, with a `field` if one input, question or student is at
fault. A write that repeats an `Idempotency-Key` header gets its first reply.

| Route | Who | What |
|-|-|-|
| `POST /join`, `/login`, `/logout` | anyone | Accounts. A new one has no courses |
| `POST /courses` | administrator | `{name, head}` |
| `PUT /courses/:course/head` | administrator | `{head}` |
| `GET /courses` | signed in | The caller's courses, or all of them for an administrator |
| `PUT /courses/:course/instructors` | head | `{instructors}`, the whole list of account names |
| `GET`, `POST /courses/:course/exams` | head, instructor | Lists the exams, or adds one |

The rest are under `/courses/:course/exams/:exam`, for the course's head and instructors.

| Route | What |
|-|-|
| `GET`, `PUT` | Shows the key and the answers that it accepts, or replaces it |
| `POST /responses` | `{"responses":[{"student":"s1","answers":{"q1":"…"}}]}` |
| `POST /responses.csv` | The same from a UTF-8 file, with a `student` column and one for each question |
| `GET`, `DELETE /responses/:student` | One student's answers |
| `GET /groups` | Each question's groups, with their answers, students and rulings |
| `POST /rulings/preview` | What some rulings would do to the draft grades. It saves nothing |
| `POST /rulings` | Saves rulings. `"points":null` withdraws one |
| `GET /preview` | Every draft grade that differs from the released one, who `needs_approval`, and the `revision` |
| `POST /releases` | Head only. `{revision, approve_lower}` commits that revision's grades |
| `GET /releases` | Who released what and when, and whose lower grades they approved |
| `GET /grades` | The released grades, with each answer's points |

**Keys.** `[…]` is optional, `|` separates alternatives, `(…)` encloses them, and `\` makes the next
character an ordinary one. Brackets can be nested, or inside a word, as in `(l'|cette )ami[e]`.

**Groups.** A group is a question's answers that have the same set of differences from their nearest
accepted answer: `accents`, `capitals`, `punctuation`, `articles`, `word_order`, `endings`,
`spelling`, `missing_words`, `extra_words` and `different_words`. The exam's `language` says what the
articles and endings are. It's `dutch`, `english`, `french`, `german`, `italian`, `portuguese`,
`spanish` or `other`. An accepted answer from which the student's has different words is only the
nearest if they all are like that.

**Limits.** An exam has up to 50 questions and 1,000 students, and a course 1,000 exams. A key or an
answer has up to 500 bytes, a key 100 combinations, and an upload 8 MiB. A question is worth up to
1,000 points, in hundredths. Previewing 50,000 different ten-word answers takes about 3 seconds. It
would take minutes if every key and answer were at its limit.

## What's proved

- Within one marking of an exam, identical answers to a question earn identical points. Which
  answers are tidied into identical ones, and that a regrade marks every student, are only tested.
- An answer that the key accepts earns full points, and none earns more. Reading the key is only
  tested.
- On a question that tests accents, a group with `accents` earns nothing, or else less than full
  points and less than any ruling on the same group without `accents`. An answer only earns full
  points there if it has the same accented letters as an accepted one, each in its place if the
  letters are otherwise the same. Recognizing letters and accents, and finding a misplaced accent
  in an answer that has other slips too, are only tested.
- Comparing an answer with a list of accepted ones gives `different_words` exactly if it has different
  words from all of them, so a longer list never moves it there. Otherwise it's compared with one from
  which it has none. Telling whether two phrases have different words, picking the nearest of the
  rest, and checking an optional word's accents are only tested.
- No route takes a released grade away, or changes one outside a new release by the course's head.
  If it loses points or a pass, that release lists the student as approved. The store also checks
  this on every write.
- A release succeeds only if the revision that the head gives is still the exam's, and no answer in
  its draft waits for a ruling. It then saves every grade in that draft.

The store checks on every write that each change to a key, a ruling or an answer is a new revision
by one of the course's teachers, and who appoints heads and instructors.

Everything else is only tested. That includes the rest of the grouping, totals and pass results, what
a preview shows, who can read what, and that a release survives races and crashes.
