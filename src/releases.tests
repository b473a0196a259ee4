// Takes an exam through generated rulings, uploads, keys, previews and releases, and checks the
// released grades against the rules in NOTES.md after each step.
import ./differences { Group }
import ./questions { Hundredths, Question }

type Pick = Int where 0 <= it <= 2
type AnswerPick = Int where 0 <= it <= 5

type Step =
  | upload(student: Pick, question: Pick, answer: AnswerPick)
  | remove(student: Pick)
  | rule(question: Pick, group: Pick, points: Pick)
  | rule_every_group(points: Pick)
  | replace_key(key: Pick, points: Pick, pass_percent: Pick, last_question: Pick)
  | preview
  | release(previews_again: Bool, approval: Approval)

type Approval = as_previewed | chosen(Bool, Bool, Bool)

const written: List<Text> = ["élève", "e\u{301}lève ", "eleve", "élèves", "eleves", ""]
const groups: List<Group> = [[:accents], [:endings], [:accents, :endings]]

// Only q0 changes its key and its points. All but q1 test accents.
fn exam_with(key: Pick, points: Pick, pass_percent: Pick, last_question: Pick) -> Exam {
  all: List<(Label, Question)> = [
    (
      "q0",
      Question(
        ["élève", "élève[s]", "élèves"][key],
        :french,
        Hundredths.units(200 + points * 100),
        true,
      ),
    ),
    ("q1", Question("élève", :french, 2, false)),
    ("q2", Question("élèves", :french, 2.5, true)),
  ]

  Exam {
    title: "Quiz",
    language: :french,
    pass_percent: Hundredths.units(pass_percent * 5_000),
    questions: Map.of_pairs(all[..=last_question]),
  }
}

// What the head saw, and a draft from that time. A release that was slow to get its turn has one.
data Seen { preview: Preview, draft: Draft }

fn look(state: State, teacher: Teacher) -> Seen {
  Seen { preview: state.preview(teacher, "e"), draft: state.draft(teacher, "e") }
}

// Returns the students whose lower grades the step approves.
fn take_step(edit state: State, edit seen: Seen, head: access.Head, step: Step) -> List<Text> {
  teacher = head.teacher
  match step {
    :upload(student, question, answer) => {
      paper = Paper { answers: Map.of_pairs([("q{question}", written[answer])]) }
      _ = state.add_papers(teacher, "e", Map.of_pairs([("s{student}", paper)]))
    }
    :remove(student) => _ = state.remove_paper(teacher, "e", "s{student}")
    :rule(id, group, points) => _ = state.revise_exam(teacher, "e", exam => {
      edit question = exam.questions.get("q{id}") else fail unknown_question("q{id}")
      question.rule([(groups[group], Hundredths.units(points * 100))])
    })
    :rule_every_group(points) => _ = state.revise_exam(teacher, "e", exam => {
      (less, more) = (Hundredths.units(points * 50), Hundredths.units(points * 100))
      for _, edit question in exam.questions {
        question.rule([(groups[0], less), (groups[1], more), (groups[2], less)])
      }
    })
    :replace_key(key, points, percent, last_question) => {
      replacement = exam_with(key, points, percent, last_question)
      _ = state.revise_exam(teacher, "e", exam => exam.replace_key(replacement))
    }
    :preview => seen = look(state, teacher)
    :release(previews_again, approval) => {
      if previews_again { seen = look(state, teacher) }
      approved = match approval {
        :as_previewed => copy seen.preview.needs_approval
        :chosen(a, b, c) => [0, 1, 2].filter(i => [a, b, c][i]).map(i => "s{i}")
      }

      revision = seen.preview.revision else panic("the preview is of saved rulings")
      _ = state.release(head, seen.draft, revision, Set.of(approved), Moment.epoch())
      return approved
    }
  }

  []
}

fn check_nobody_loses(before: Grades, after: Grades, approved: [Text]) {
  for student, was in before {
    now = after.get(student) else panic("a grade was taken away")
    keeps_all = now.score.points >= was.score.points
      and share(now.score) >= share(was.score)
      and (now.score.passed or not was.score.passed)
    expect keeps_all == not approved.has(student)
  }
}

// In billionths, which tells any two of this exam's shares apart.
fn share(score: Score) -> Int { score.points.units * 1_000_000_000 / score.out_of.units }

fn check_marks(released: Grades, exam: Exam, papers: [(Text, Paper)]) {
  expect released.keys() == papers.map(((student, _)) => student)
  for (student, paper) in papers {
    grade = released.get(student) else panic("each student has a grade")
    expect released.all((_, other) => other.marks != grade.marks or other.score == grade.score)
    for id, question in exam.questions {
      points = grade.marks.get(id)?.points else panic("each answer has its points")
      answer = paper.answer_to(id)
      if question.tests_accents and answer.starts_with("eleve") { expect points < question.points }
      for (other, its_paper) in papers {
        if its_paper.answer_to(id) == answer {
          expect released.get(other)?.marks.get(id)?.points == some(points)
        }
      }
    }
  }
}

// Works the released grades out from the earlier ones and the preview alone.
fn check_as_previewed(before: Grades, after: Grades, shown: Preview) {
  var expected = copy before
  for change in shown.changes {
    expect change.before == before.get(change.student)?.score
    var marks = before.get(change.student)?.marks else Map()
    for moved in change.marks {
      expect moved.before == marks.swap_remove(moved.question)
      if moved.after is some(mark) { marks[moved.question] = mark }
    }

    expected[change.student] = Grade { marks, score: change.after }
  }

  expect after == expected
  expect shown.waiting == 0 and shown.students == after.size
  expect shown.passes_after == after.count((_, grade) => grade.score.passed)
}

fn check_steps(steps: [Step]) {
  var state = State {}
  state.courses.put("c", Course { name: "French", head: "ann" })
  head = access.head(state, saved_state.fake_tx("ann", Moment.epoch()), "c")
  teacher = head.teacher
  state.add_exam(teacher, "e", exam_with(0, 0, 1, 1))
  var seen = look(state, teacher)

  // Start from released grades, so that a few steps can reach a regrade.
  first: List<Step> = [
    :upload(0, 0, 0),
    :upload(0, 1, 2),
    :upload(1, 0, 3),
    :upload(1, 1, 2),
    :rule_every_group(2),
    :release(true, :as_previewed),
  ]
  for step in first { _ = take_step(edit state, edit seen, head, step) }

  for step in steps {
    var next = copy state

    // A refused change saves nothing.
    approved = take_step(edit next, edit seen, head, step) catch _ { continue }
    (before, after) = (state.released_grades(teacher, "e"), next.released_grades(teacher, "e"))
    check_nobody_loses(before, after, approved)
    if step is :release(_, _) {
      check_marks(after, state.exam(teacher, "e"), state.papers(teacher, "e"))
      check_as_previewed(before, after, seen.preview)
    } else {
      expect after == before
    }

    state = next
  }
}

test "no sequence of steps harms a student" (steps: List<Step>) { check_steps(steps) }

// Most generated releases are refused, so these are set up to succeed.
test "no series of regrades harms a student" (regrades: List<(Step, Step, Pick)>) {
  var steps = List<Step>()
  for (first, second, points) in regrades {
    steps.append([first, :rule_every_group(points), second, :release(true, :as_previewed)])
  }

  check_steps(steps)
}
