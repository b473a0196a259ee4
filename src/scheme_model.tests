// Takes one question through generated schemes and rulings, beside a plain model of README.md's
// steps. It has more kinds than model.tests can reach with real answers. The model tries the rule
// about accents on every group, where the code only looks at those that have a ruling.
import ./differences { Group, Kind }
import ./exams { Exam, exam_of, Percent }
import ./questions { Hundredths, Points, Question }
import ./schemes { Deductions, Scheme }

const kinds: List<Kind> = [:accents, :capitals, :articles, :endings]
const percents: List<Percent> = [0, 0.01, 25, 33.33, 100]

// A set of those kinds, with a bit for each, so the odd ones have `accents`.
type Mix = Int where 1 <= it <= 15
type Pick = Int where 0 <= it <= 4

// Each deduction is a position in `percents`, and the last is for tested accents.
type Listed = [Pick?; 5]

// A ruling gives that many quarters of the question's points.
type Step = rule(Mix, Pick) | withdraw(Mix) | replace_scheme(Listed)

// Points are in hundredths.
const full = 200

data Model { tests_accents: Bool, listed: Listed = [none; 5], rulings: Map<Int, Int> = Map() }

fn is_within(part: Int, whole: Int) -> Bool { (part & whole) == part }

fn Model.cost(self, mix: Int) -> Int? {
  var total = 0
  for bit in 0..4 {
    if not is_within(1 << bit, mix) { continue }
    percent = percents[try @listed[if bit == 0 and @tests_accents { 4 } else { bit }]]
    total += (full * percent.units + 9_999) / 10_000
  }

  total
}

fn Model.earned(self, mix: Int) -> Int? {
  if @rulings.has(mix) { return @rulings.get(mix) }
  fitting =
    @rulings.keys().filter(ruled => is_within(ruled, mix) and @cost(mix - ruled) is not none)
  left = fitting.filter(ruled => fitting.count(other => is_within(ruled, other)) == 1)
  results = left.filter_map(ruled => some((try @rulings.get(ruled)) - (try @cost(mix - ruled))))
  max(results.min() else (full - (try @cost(mix))), 0)
}

fn Model.is_allowed(self) -> Bool {
  if @listed.any(pick => pick is not none) and (@listed[4] else 0) == 0 { return false }
  for mix in 1..=15 by 2 {
    points = @earned(mix) else continue
    if @tests_accents and points > 0 and points >= (@earned(mix - 1) else full) { return false }
  }

  true
}

fn Model.apply(edit self, step: Step) {
  match step {
    :rule(mix, quarters) => @rulings[mix] = full * quarters / 4
    :withdraw(mix) => _ = @rulings.swap_remove(mix)
    :replace_scheme(listed) => @listed = listed
  }
}

fn group(mix: Int) -> Group {
  Group([0, 1, 2, 3].filter(bit => is_within(1 << bit, mix)).map(bit => kinds[bit]))
}

// Returns false if the step is refused.
fn take_step(edit exam: Exam, step: Step) -> Bool {
  {
    match step {
      :rule(mix, quarters) => exam.rule("q1", [(group(mix), Hundredths.units(full * quarters / 4))])
      :withdraw(mix) => exam.rule("q1", [(group(mix), none)])
      :replace_scheme(listed) => {
        var deductions: Deductions = Map()
        for at, pick in listed {
          percent = percents[pick else continue]
          deductions[if at == 4 { :tested_accents } else { :kind(kinds[at]) }] = percent
        }

        exam.replace_scheme(Scheme(deductions))
      }
    }
  } catch _ {
    return false
  }

  true
}

fn compare_with_model(tests_accents: Bool, steps: [Step]) {
  asked = Question("le café", :french, Hundredths.units(full), tests_accents)
  var exam = exam_of([asked])

  var model = Model { tests_accents }
  for step in steps {
    var next = copy model
    next.apply(step)
    expect take_step(edit exam, step) == next.is_allowed()
    if next.is_allowed() { model = next }

    question = exam.questions.get("q1") else panic("the key isn't replaced")
    for mix in 1..=15 {
      expect exam.scheme.points_for(question, group(mix))?.units == model.earned(mix)
    }
  }
}

test "points and refusals agree with a plain model" (tests_accents: Bool, steps: List<Step>) {
  compare_with_model(tests_accents, steps)
}

// Generated schemes often leave a kind out, so that few rulings fit.
test "many rulings under a whole scheme agree with it too" (
  picks: [Pick; 4],
  rulings: List<(Mix, Pick)>,
) {
  var steps: List<Step> = [:replace_scheme([picks[0], picks[1], picks[2], picks[3], 1])]
  for (mix, quarters) in rulings { steps.push(:rule(mix, quarters)) }
  compare_with_model(tests_accents: true, steps)
}
