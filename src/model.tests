// Runs generated requests on the real server and on a plain model of NOTES.md, and compares every
// preview, refusal and released grade. The model uses none of the server's code, and its points are
// whole numbers.
import json { Json }
import server/scenarios { kill, start }
import ./scenes { Course, new_course, release_body, rulings, with_server }

with scenarios

// What a student may write where the key is "élève", and how it's tidied.
table Written | sent: Str       | tidied: Str {
  right       | "élève"         | "élève"
  spaced      | " e\u{301}lève" | "élève"
  unaccented  | "eleve"         | "eleve"
  plural      | "élèves"        | "élèves"
  both        | "eleves"        | "eleves"
  blank       | " "             | ""
}

type Student = a | b | c
type QuestionId = q1 | q2
type Points = Int where 0 <= it <= 3

// The exam always has q1, which is worth 3 and tests accents. q2 is left out if it's worth 0.
data Key { q2_points: Points, q2_tests_accents: Bool, accepts_plural: Bool, is_strict: Bool }

// The points for `accents`, `endings` and both.
type Ruling = (Points, Points, Points)

type Action =
  | upload(Student, QuestionId, Written)
  | remove(Student)
  | rule(QuestionId, Ruling)
  | replace_key(Key)
  | release_as_previewed
  | release_approving(List<Student>)
  | crash

type Actions = List<Action> where it.size <= 12

type Hundredths = Decimal(2)
data Mark { answer: Text, points: Hundredths? }
data Score { points: Hundredths, out_of: Hundredths, passed: Bool }
data Grade { student: Text, score: Score, marks: Map<Text, Mark> }
data Released is Json { grades: List<Grade> }
data Change { student: Text, before: Score?, after: Score }
data Preview is Json { waiting: Int, needs_approval: List<Text>, changes: List<Change> }

data Model {
  key: Key,
  rulings: Map<QuestionId, Ruling> = Map(),
  papers: Map<Student, Map<QuestionId, Written>> = Map(),
  released: List<Grade> = [],
}

fn Key.questions(self) -> List<QuestionId> { QuestionId.all.filter(id => @full_points(id) > 0) }

fn Key.full_points(self, id: QuestionId) -> Int {
  if id is :q1 { 3 } else { @q2_points }
}

fn Key.tests_accents(self, id: QuestionId) -> Bool { id is :q1 or @q2_tests_accents }

fn Key.pass_percent(self) -> Int {
  if @is_strict { 75 } else { 50 }
}

data NewQuestion is Json { id: Text, key: Text, points: Int, tests_accents: Bool }

fn Key.body(self) -> Text {
  questions = @questions().map(id => NewQuestion {
    id: id.name,
    key: if @accepts_plural { "élève[s]" } else { "élève" },
    points: @full_points(id),
    tests_accents: @tests_accents(id),
  })

  json.object()
    .put("title", "Quiz")
    .put("language", "french")
    .put("pass_percent", @pass_percent())
    .put("questions", questions)
    .finish()
}

fn Model.earned(self, id: QuestionId, answer: Written) -> Int? {
  match answer {
    :right | :spaced => @key.full_points(id)
    :plural if @key.accepts_plural => @key.full_points(id)
    :blank => 0
    :unaccented => @rulings.get(id)?.0
    :both if @key.accepts_plural => @rulings.get(id)?.0
    :plural => @rulings.get(id)?.1
    :both => @rulings.get(id)?.2
  }
}

fn decimal(points: Int) -> Hundredths { Hundredths.units(points * 100) }

fn Model.draft(self) -> List<Grade> {
  Student.all.filter_map(student => {
    paper = try @papers.get(student)
    var marks = Map<Text, Mark>(), points = 0, out_of = 0
    for id in @key.questions() {
      answer = paper.get(id) else :blank
      earned = @earned(id, answer)
      marks[id.name] = Mark { answer: answer.tidied, points: earned.map(n => decimal(n)) }
      points += earned else 0
      out_of += @key.full_points(id)
    }

    passed = 100 * points >= @key.pass_percent() * out_of
    score = Score { points: decimal(points), out_of: decimal(out_of), passed }
    Grade { student: student.name, score, marks }
  })
}

fn Model.preview(self) -> Preview {
  changes = @draft().filter(grade => not @released.has(grade)).map(grade => Change {
    student: grade.student,
    before: @released.first_where(was => was.student == grade.student)?.score,
    after: grade.score,
  })

  falling = changes.filter(change => change.before is some(was) and falls(was, change.after))
  Preview {
    waiting: @draft().sum(grade => grade.marks.count((_, mark) => mark.points is none)),
    needs_approval: falling.map(change => change.student),
    changes,
  }
}

fn falls(was: Score, now: Score) -> Bool {
  now.points < was.points or share(now) < share(was) or (was.passed and not now.passed)
}

fn share(score: Score) -> Int { score.points.units * 1_000_000 / score.out_of.units }

// Returns the code of the refusal, or "" if the action is carried out.
fn Model.apply(edit self, action: Action) -> Str {
  match action {
    :upload(student, id, answer) => {
      if not @key.questions().has(id) { return "unknown_question" }
      edit paper = @papers.get_or_insert(student, Map())
      paper[id] = answer
    }
    :remove(student) => {
      if @released.any(grade => grade.student == student.name) { return "grade_released" }
      if @papers.swap_remove(student) is none { return "not_found" }
    }
    :rule(id, ruling) => {
      (accents, endings, both) = ruling
      full = @key.full_points(id)
      if not @key.questions().has(id) { return "unknown_question" }
      if max(accents, max(endings, both)) > full { return "over_full_points" }
      if @key.tests_accents(id) and (accents == full or (both > 0 and both >= endings)) {
        return "accent_ignored"
      }

      @rulings[id] = ruling
    }
    :replace_key(key) => {
      if key.q2_points != @key.q2_points or key.q2_tests_accents != @key.q2_tests_accents {
        _ = @rulings.swap_remove(:q2)
      }

      @key = key
    }
    :release_as_previewed | :release_approving(_) => {
      (shown, approved) = (@preview(), @approved_by(action))
      if shown.waiting > 0 { return "rulings_needed" }
      if shown.needs_approval.any(student => not approved.has(student)) { return "approval_needed" }
      if shown.changes.is_empty() { return "nothing_to_release" }
      if approved.any(student => not shown.needs_approval.has(student)) {
        return "approval_not_needed"
      }

      @released = @draft()
    }
    :crash => {}
  }

  ""
}

fn Model.approved_by(self, action: Action) -> List<Text> {
  :release_approving(students) = action else return @preview().needs_approval
  students.map(student => "{student.name}")
}

// Returns the same as `Model.apply`.
fn send(course: Course, exam: Str, action: Action, approved: List<Text>) -> Text {
  ta = course.instructor
  reply = match action {
    :upload(student, id, answer) =>
      ta.post("{exam}/responses.csv", "student,{id.name}\n{student.name},\"{answer.sent}\"", :text)
    :remove(student) => ta.delete("{exam}/responses/{student.name}")
    :rule(id, (accents, endings, both)) => ta.post("{exam}/rulings", rulings([
      "{id.name} accents {accents}",
      "{id.name} endings {endings}",
      "{id.name} accents+endings {both}",
    ]))
    :replace_key(key) => ta.put(exam, key.body())
    :release_as_previewed | :release_approving(_) => course.release(exam, approved)
    :crash => {
      kill()
      start([])
      return ""
    }
  }

  if reply.status() < 300 { "" } else { reply.text_at("error") }
}

test "the server agrees with a plain model" (actions: Actions) {
  set_time_limit(10m)
  with_server(() => {
    course = new_course("ann")
    var model = Model {
      key: Key { q2_points: 2, q2_tests_accents: false, accepts_plural: false, is_strict: false },
    }

    exam = "{course.path}/exams/{course.head.post("{course.path}/exams", model.key.body()).text_at("id")}"

    // Start from released grades, and end with a regrade.
    first: List<Action> = [
      :upload(:a, :q1, :right),
      :upload(:a, :q2, :unaccented),
      :upload(:b, :q1, :both),
      :upload(:b, :q2, :unaccented),
      :rule(:q1, (1, 2, 1)),
      :rule(:q2, (2, 1, 1)),
      :release_as_previewed,
    ]

    for action in first + actions + [:release_as_previewed] {
      expect send(course, exam, action, model.approved_by(action)) == model.apply(action)
      expect json.decode<Preview>(course.head.get("{exam}/preview").body) == model.preview()
      expect json.decode<Released>(course.head.get("{exam}/grades").body).grades == model.released
    }
  })
}
