// Takes an exam through generated rulings, uploads, keys and releases, and checks the released
// grades against the rules in NOTES.md after each step.
import ./differences { Group }
import ./questions { Hundredths, Question }

type Pick = Int where 0 <= it <= 2
type AnswerPick = Int where 0 <= it <= 5

type Step =
  | upload(student: Pick, answer: AnswerPick)
  | remove(student: Pick)
  | rule(group: Pick, points: Pick)
  | replace_key(key: Pick, points: Pick, pass_percent: Pick)
  | release(approves_0: Bool, approves_1: Bool, approves_2: Bool)

const written: List<Text> = ["élève", "e\u{301}lève ", "eleve", "élèves", "eleves", ""]
const groups: List<Group> = [[:accents], [:endings], [:accents, :endings]]

fn exam_with(key: Pick, points: Pick, pass_percent: Pick) -> Exam {
  question =
    Question(["élève", "élève[s]", "élèves"][key], Hundredths.units(200 + points * 100), true)
  Exam {
    title: "Quiz",
    language: :french,
    pass_percent: Hundredths.units(pass_percent * 5_000),
    questions: Map.of_pairs([("q", question)]),
  }
}

// Returns the students whose lower grades the step approves.
fn take_step(edit state: State, head: access.Head, step: Step) -> List<Text> {
  teacher = head.teacher
  match step {
    :upload(student, answer) => {
      paper = Paper { answers: Map.of_pairs([("q", written[answer])]) }
      _ = state.add_papers(teacher, "e", Map.of_pairs([("s{student}", paper)]))
    }
    :remove(student) => _ = state.remove_paper(teacher, "e", "s{student}")
    :rule(group, points) => _ = state.revise_exam(teacher, "e", exam => {
      for _, edit question in exam.questions {
        question.rule([(groups[group], Hundredths.units(points * 100))])
      }
    })
    :replace_key(key, points, percent) => {
      replacement = exam_with(key, points, percent)
      _ = state.revise_exam(teacher, "e", exam => exam.replace_key(replacement))
    }
    :release(a, b, c) => {
      approved = [0, 1, 2].filter(i => [a, b, c][i]).map(i => "s{i}")
      draft = state.draft(teacher, "e")
      _ = state.release(head, draft, draft.revision, Set.of(approved), Moment.epoch())
      return approved
    }
  }

  []
}

fn check_rules(before: Grades, after: Grades, approved: [Text]) {
  for student, was in before {
    now = after.get(student) else panic("a grade was taken away")
    if not approved.has(student) {
      expect now.score.points >= was.score.points and (now.score.passed or not was.score.passed)
    }
  }

  for _, grade in after {
    answer = grade.marks.values()[0].answer
    if answer.starts_with("eleve") { expect grade.score.points < grade.score.out_of }
    for _, other in after {
      other_answer = other.marks.values()[0].answer
      if other_answer == answer { expect other.score == grade.score }
    }
  }
}

test "no sequence of steps harms a student" (steps: List<Step>) {
  var state = State {}
  state.courses.put("c", Course { name: "French", head: "ann" })
  head = access.head(state, saved_state.fake_tx("ann", Moment.epoch()), "c")
  state.add_exam(head.teacher, "e", exam_with(0, 0, 1))

  // Start from released grades, so that a few steps can reach a regrade.
  first: List<Step> = [
    :upload(0, 0),
    :upload(1, 3),
    :rule(1, 2),
    :rule(0, 1),
    :rule(2, 1),
    :release(false, false, false),
  ]
  for step in first { _ = take_step(edit state, head, step) }

  for step in steps {
    var next = copy state

    // A refused change saves nothing.
    approved = take_step(edit next, head, step) catch _ { continue }
    check_rules(
      state.released_grades(head.teacher, "e"),
      next.released_grades(head.teacher, "e"),
      approved,
    )
    state = next
  }
}
