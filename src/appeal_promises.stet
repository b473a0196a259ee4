// What a student can count on once their appeal is settled. This is only here to be proved.
part of appeals

pub fn a_settled_appeal_is_in_force(
  edit exam: Exam,
  hearing: Hearing,
  answer: Str,
  points: Points,
) -> ProofOnly<Bool> {
  claim if succeeds { result }

  hearing.settle(edit exam, answer, points)
  is_in_force = earns_by_appeal(exam, hearing.decision.question, answer, points)
  proof_only(is_in_force)
}

pub type Change = rulings(Label, List<(Group, Points?)>) | scheme(Scheme)

pub fn no_ruling_or_scheme_moves_an_appeal(
  edit exam: Exam,
  id: Label,
  answer: Str,
  points: Points,
  change: Change,
) -> ProofOnly<Bool> {
  claim if succeeds { result }

  was_in_force = earns_by_appeal(exam, id, answer, points)
  match change {
    :rulings(question, changes) => exam.rule(question, changes)
    :scheme(scheme) => exam.replace_scheme(scheme)
  }

  is_in_force = earns_by_appeal(exam, id, answer, points)
  proof_only(is_in_force == was_in_force)
}

// Once an appeal is withdrawn, its question is just as if the student had never had one, so each
// answer earns what it would have.
pub fn a_withdrawn_appeal_leaves_no_trace(
  edit exam: Exam,
  hearing: Hearing,
  answer: Str,
  points: Points,
) -> ProofOnly<Bool> {
  claim if succeeds { result }

  (id, student) = (hearing.decision.question, hearing.decision.student)
  withdraw(edit exam, id, student)
  without = copy exam.questions.get(id)
  prove without is some(question) and every appeal in question.appeals { appeal.student != student }
  hearing.settle(edit exam, answer, points)
  prove without is some(was)
    and exam.questions.get(id) is some(now)
    and identical(now.appeals.filter(appeal => appeal.student != student), was.appeals)
  withdraw(edit exam, id, student)
  proof_only(identical(exam.questions.get(id), without))
}

fn earns_by_appeal(exam: Exam, id: Label, answer: Str, points: Points) -> Bool {
  question = exam.questions.get(id) else return false
  verdict = marking.verdict_for(question, exam.scheme, exam.language, answer)
  comparison = verdict.comparison else return false
  question.appealed_points(answer, comparison.group) is not none and verdict.points == some(points)
}
