// Runs generated requests on the real server and on a plain model of README.md and NOTES.md, and
// compares every preview, refusal, list of appeals and released grade. The model uses none of the
// server's code, and its questions, rulings and appeals have whole points.
import json { Json }
import server/scenarios { kill, start }
import ./scenes { appeal, Course, new_course, release_body, rulings, with_server }

with scenarios

// What a student may write where the key is "élève", and how it's tidied.
table Written | sent: Str       | tidied: Str {
  right       | "élève"         | "élève"
  spaced      | " e\u{301}lève" | "élève"
  unaccented  | "eleve"         | "eleve"
  plural      | "élèves"        | "élèves"
  both        | "eleves"        | "eleves"
  blank       | " "             | ""
}

type Student = a | b | c
type QuestionId = q1 | q2
type Points = Int where 0 <= it <= 3

// The exam always has q1, which is worth 3 and tests accents. q2 is left out if it's worth 0.
data Key { q2_points: Points, q2_tests_accents: Bool, accepts_plural: Bool, is_strict: Bool }

// The points for `accents`, `endings` and both.
type Ruling = (Points, Points, Points)

type Group = accents | endings | both

// A deduction is this many quarters of a question's points.
type Quarters = Int where 0 <= it <= 4

data Scheme {
  accents: Quarters? = none,
  tested_accents: Quarters? = none,
  endings: Quarters? = none,
}

type Action =
  | upload(Student, QuestionId, Written)
  | remove(Student)
  | rule(QuestionId, Ruling)
  | withdraw(QuestionId, Group)
  | settle(Student, QuestionId, Points?)
  | replace_scheme(Scheme)
  | replace_key(Key)
  | release_as_previewed
  | release_approving(List<Student>)
  | crash

type Actions = List<Action> where it.size <= 12

type Hundredths = Decimal(2)
data Mark { answer: Text, points: Hundredths? }
data Score { points: Hundredths, out_of: Hundredths, passed: Bool }
data Grade { student: Text, score: Score, marks: Map<Text, Mark> }
data Released is Json { grades: List<Grade> }
data Change { student: Text, before: Score?, after: Score }
data Preview is Json { waiting: Int, needs_approval: List<Text>, changes: List<Change> }
data Listed { student: Text, question: Text, answer: Text, points: Hundredths }
data Appeals is Json { appeals: List<Listed> }

data Appeal { student: Student, question: QuestionId, points: Points }

data Model {
  key: Key,
  scheme: Scheme = Scheme {},
  rulings: Map<(QuestionId, Group), Points> = Map(),
  papers: Map<Student, Map<QuestionId, Written>> = Map(),
  appeals: List<Appeal> = [],  // newest first
  released: List<Grade> = [],
}

fn Key.questions(self) -> List<QuestionId> { QuestionId.all.filter(id => @full_points(id) > 0) }

fn Key.full_points(self, id: QuestionId) -> Int {
  if id is :q1 { 3 } else { @q2_points }
}

fn Key.tests_accents(self, id: QuestionId) -> Bool { id is :q1 or @q2_tests_accents }

fn Key.pass_percent(self) -> Int {
  if @is_strict { 75 } else { 50 }
}

data NewQuestion is Json { id: Text, key: Text, points: Int, tests_accents: Bool }

fn Key.body(self) -> Text {
  questions = @questions().map(id => NewQuestion {
    id: id.name,
    key: if @accepts_plural { "élève[s]" } else { "élève" },
    points: @full_points(id),
    tests_accents: @tests_accents(id),
  })

  json.object()
    .put("title", "Quiz")
    .put("language", "french")
    .put("pass_percent", @pass_percent())
    .put("questions", questions)
    .finish()
}

fn Scheme.body(self) -> Text {
  var deductions = json.object()
  for (name, quarters) in [
    ("accents", @accents),
    ("tested_accents", @tested_accents),
    ("endings", @endings),
  ] {
    if quarters is some(n) { deductions = deductions.put(name, 25 * n) }
  }

  json.object().object("deductions", deductions).finish()
}

fn Model.answer(self, student: Student, id: QuestionId) -> Written {
  @papers.get(student)?.get(id) else :blank
}

fn Key.can_appeal(self, answer: Written) -> Bool {
  answer is :unaccented | :both or (answer is :plural and not @accepts_plural)
}

fn Model.appealed(self, id: QuestionId, answer: Written) -> Hundredths? {
  if not @key.can_appeal(answer) { return none }
  latest = try @appeals.first_where(it => it.question == id and @answer(it.student, id) == answer)
  decimal(latest.points)
}

fn Model.listed(self) -> List<Listed> {
  @key.questions().flat_map(id => Student.all.filter_map(student => {
    if not @appeals.any(it => it.student == student and it.question == id) { return none }
    answer = @answer(student, id)
    points = try @appealed(id, answer)
    Listed { student: student.name, question: id.name, answer: answer.tidied, points }
  }))
}

fn Model.withdraw_appeal(edit self, student: Student, id: QuestionId) {
  @appeals.retain(it => it.student != student or it.question != id)
}

fn Model.earned(self, id: QuestionId, answer: Written) -> Hundredths? {
  if @appealed(id, answer) is some(points) { return points }

  match answer {
    :right | :spaced => decimal(@key.full_points(id))
    :plural if @key.accepts_plural => decimal(@key.full_points(id))
    :blank => decimal(0)
    :unaccented => @group_earns(id, :accents)
    :both if @key.accepts_plural => @group_earns(id, :accents)
    :plural => @group_earns(id, :endings)
    :both => @group_earns(id, :both)
  }
}

fn Model.group_earns(self, id: QuestionId, group: Group) -> Hundredths? {
  if @rulings.get((id, group)) is some(points) { return decimal(points) }

  full = @key.full_points(id)
  accents = if @key.tests_accents(id) { @scheme.tested_accents } else { @scheme.accents }
  match group {
    :accents => less(full, accents, full)
    :endings => less(full, @scheme.endings, full)
    :both => {
      from_rulings = [
        less(@rulings.get((id, :accents)), @scheme.endings, full),
        less(@rulings.get((id, :endings)), accents, full),
      ]
      from_rulings.filter_map(points => points).min()
        else less(full, (try accents) + (try @scheme.endings), full)
    }
  }
}

fn less(points: Int?, quarters: Int?, full: Int) -> Hundredths? {
  Hundredths.units(max(100 * (try points) - 25 * (try quarters) * full, 0))
}

fn Model.ignores_an_accent(self) -> Bool {
  @key.questions().any(id => {
    (full, endings) = (decimal(@key.full_points(id)), @group_earns(id, :endings))
    @key.tests_accents(id)
      and (@group_earns(id, :accents) == some(full)
        or (@group_earns(id, :both) is some(both) and both > 0 and both >= (endings else full)))
  })
}

// "eleves" and "élèves" are the only two that differ just in accents, and can both have appeals.
fn Model.lifts_a_wrong_accent(self, id: QuestionId) -> Bool {
  written = Student.all.map(student => @answer(student, id))
  @key.tests_accents(id)
    and written.has(:both)
    and written.has(:plural)
    and (@appealed(id, :both) is not none or @appealed(id, :plural) is not none)
    and @earned(id, :both) is some(wrong)
    and @earned(id, :plural) is some(right)
    and wrong > 0
    and wrong >= right
}

fn decimal(points: Int) -> Hundredths { Hundredths.units(points * 100) }

fn Model.draft(self) -> List<Grade> {
  Student.all.filter_map(student => {
    paper = try @papers.get(student)
    var marks = Map<Text, Mark>(), points = decimal(0), out_of = 0
    for id in @key.questions() {
      answer = paper.get(id) else :blank
      earned = @earned(id, answer)
      marks[id.name] = Mark { answer: answer.tidied, points: earned }
      points += earned else 0
      out_of += @key.full_points(id)
    }

    passed = points.units >= @key.pass_percent() * out_of
    score = Score { points, out_of: decimal(out_of), passed }
    Grade { student: student.name, score, marks }
  })
}

fn Model.preview(self) -> Preview {
  changes = @draft().filter(grade => not @released.has(grade)).map(grade => Change {
    student: grade.student,
    before: @released.first_where(was => was.student == grade.student)?.score,
    after: grade.score,
  })

  falling = changes.filter(change => change.before is some(was) and falls(was, change.after))
  Preview {
    waiting: @draft().sum(grade => grade.marks.count((_, mark) => mark.points is none)),
    needs_approval: falling.map(change => change.student),
    changes,
  }
}

fn falls(was: Score, now: Score) -> Bool {
  now.points < was.points or share(now) < share(was) or (was.passed and not now.passed)
}

fn share(score: Score) -> Int { score.points.units * 1_000_000 / score.out_of.units }

// Returns the code of the refusal, or "" if the action is carried out.
fn Model.apply(edit self, action: Action) -> Str {
  match action {
    :upload(student, id, answer) => {
      if not @key.questions().has(id) { return "unknown_question" }
      if answer.tidied != @answer(student, id).tidied { @withdraw_appeal(student, id) }
      edit paper = @papers.get_or_insert(student, Map())
      paper[id] = answer
    }
    :remove(student) => {
      if @released.any(grade => grade.student == student.name) { return "grade_released" }
      if @papers.swap_remove(student) is none { return "not_found" }
      @appeals.retain(it => it.student != student)
    }
    :rule(id, ruling) => {
      (accents, endings, both) = ruling
      full = @key.full_points(id)
      if not @key.questions().has(id) { return "unknown_question" }
      if max(accents, max(endings, both)) > full { return "over_full_points" }
      var next = copy self
      next.rulings[(id, :accents)] = accents
      next.rulings[(id, :endings)] = endings
      next.rulings[(id, :both)] = both
      if next.ignores_an_accent() { return "accent_ignored" }
      self = next
    }
    :withdraw(id, group) => {
      if not @key.questions().has(id) { return "unknown_question" }
      var next = copy self
      _ = next.rulings.swap_remove((id, group))
      if next.ignores_an_accent() { return "accent_ignored" }
      self = next
    }
    :settle(student, id, given) => {
      (answer, full) = (@answer(student, id), @key.full_points(id))
      if not @papers.has(student) { return "not_found" }
      if not @key.questions().has(id) { return "unknown_question" }
      if given is some(points) {
        if not @key.can_appeal(answer) { return "nothing_to_appeal" }
        if points > full { return "over_full_points" }
        if points == full and @key.tests_accents(id) and answer is not :plural {
          return "accent_ignored"
        }
      }

      var next = copy self
      next.withdraw_appeal(student, id)
      if given is some(points) {
        next.appeals.insert(0, Appeal { student, question: id, points })
        if answer is :both | :plural and next.lifts_a_wrong_accent(id) { return "accent_ignored" }
      }

      self = next
    }
    :replace_scheme(scheme) => {
      if scheme != (Scheme {}) and (scheme.tested_accents else 0) == 0 { return "accent_ignored" }
      if (Model { ..self, scheme }).ignores_an_accent() { return "accent_ignored" }
      @scheme = scheme
    }
    :replace_key(key) => {
      if key.q2_points != @key.q2_points or key.q2_tests_accents != @key.q2_tests_accents {
        @rulings.retain(((id, _), _) => id is :q1)
        @appeals.retain(it => it.question is :q1)
      }

      @key = key
    }
    :release_as_previewed | :release_approving(_) => {
      (shown, approved) = (@preview(), @approved_by(action))
      if shown.waiting > 0 { return "rulings_needed" }
      if @key.questions().any(id => @lifts_a_wrong_accent(id)) { return "accent_ignored" }
      if shown.needs_approval.any(student => not approved.has(student)) { return "approval_needed" }
      if shown.changes.is_empty() { return "nothing_to_release" }
      if approved.any(student => not shown.needs_approval.has(student)) {
        return "approval_not_needed"
      }

      @released = @draft()
    }
    :crash => {}
  }

  ""
}

fn Model.approved_by(self, action: Action) -> List<Text> {
  :release_approving(students) = action else return @preview().needs_approval
  students.map(student => "{student.name}")
}

// Returns the same as `Model.apply`.
fn send(course: Course, exam: Str, action: Action, approved: List<Text>) -> Text {
  ta = course.instructor
  reply = match action {
    :upload(student, id, answer) =>
      ta.post("{exam}/responses.csv", "student,{id.name}\n{student.name},\"{answer.sent}\"", :text)
    :remove(student) => ta.delete("{exam}/responses/{student.name}")
    :rule(id, (accents, endings, both)) => ta.post("{exam}/rulings", rulings([
      "{id.name} accents {accents}",
      "{id.name} endings {endings}",
      "{id.name} accents+endings {both}",
    ]))
    :withdraw(id, group) => {
      kinds = if group is :both { "accents+endings" } else { group.name }
      ta.post("{exam}/rulings", rulings(["{id.name} {kinds} null"]))
    }
    :settle(student, id, points) =>
      ta.post("{exam}/appeals", appeal("{student.name} {id.name} {json.encode(points)}"))
    :replace_scheme(scheme) => ta.put("{exam}/scheme", scheme.body())
    :replace_key(key) => ta.put(exam, key.body())
    :release_as_previewed | :release_approving(_) => course.release(exam, approved)
    :crash => {
      kill()
      start([])
      return ""
    }
  }

  if reply.status() < 300 { "" } else { reply.text_at("error") }
}

fn compare_with_model(actions: List<Action>) {
  with_server(() => {
    course = new_course("ann")
    var model = Model {
      key: Key { q2_points: 2, q2_tests_accents: false, accepts_plural: false, is_strict: false },
    }

    exam = course.add_exam(model.key.body())

    // Start from released grades, and end with a regrade.
    first: List<Action> = [
      :upload(:a, :q1, :right),
      :upload(:a, :q2, :unaccented),
      :upload(:b, :q1, :both),
      :upload(:b, :q2, :unaccented),
      :rule(:q1, (1, 2, 1)),
      :rule(:q2, (2, 1, 1)),
      :release_as_previewed,
    ]

    for action in first + actions + [:release_as_previewed] {
      expect send(course, exam, action, model.approved_by(action)) == model.apply(action)
      expect json.decode<Preview>(course.head.get("{exam}/preview").body) == model.preview()
      expect json.decode<Appeals>(course.head.get("{exam}/appeals").body).appeals == model.listed()
      expect json.decode<Released>(course.head.get("{exam}/grades").body).grades == model.released
    }
  })
}

test "the server agrees with a plain model" (actions: Actions) {
  set_time_limit(10m)
  compare_with_model(actions)
}

test "the server agrees with the model once a scheme has replaced some rulings" (actions: Actions) {
  set_time_limit(10m)
  by_scheme: List<Action> = [
    :replace_scheme(Scheme { accents: 0, tested_accents: 1, endings: 2 }),
    :withdraw(:q1, :both),
    :withdraw(:q1, :accents),
    :withdraw(:q2, :accents),
  ]
  compare_with_model(by_scheme + actions)
}

test "the server agrees with the model once some answers have appeals" (actions: Actions) {
  set_time_limit(10m)
  by_appeal: List<Action> = [
    :upload(:c, :q1, :plural),
    :settle(:c, :q1, 3),
    :settle(:b, :q1, 2),
    :settle(:a, :q2, 0),
    :settle(:b, :q2, 1),
  ]
  compare_with_model(by_appeal + actions)
}

test "the server agrees with the model once an appeal has lifted a wrong accent" (
  actions: Actions,
) {
  set_time_limit(10m)
  lifted: List<Action> = [:settle(:b, :q1, 2), :upload(:c, :q1, :plural)]
  compare_with_model(lifted + actions)
}
