// An exam's marking scheme, which says what each kind of difference costs on every question.
import server/store
import ./differences { Group, is_canonical, Kind }
import ./exams { Percent }
import ./questions { Hundredths, Points, Question }

part scheme_accents, scheme_promises, scheme_rules

// What a deduction is for. `:kind(:accents)` only covers the questions that don't test accents.
pub type Fault = kind(Kind) | tested_accents

pub Fault is Shown, FromText {
  misfit = "must be a kind of difference, or tested_accents"

  fn text(self) -> Text {
    match self {
      :kind(kind) => kind.name
      :tested_accents => "tested_accents"
    }
  }

  fn read(text: Str) -> Fault? {
    if text == "tested_accents" { :tested_accents } else { :kind(try Kind.from_name(text)) }
  }
}

// Each is a percent of a question's full points.
pub type Deductions = Map<Fault, Percent>

pub type Scheme { pub readonly deductions: Deductions }
  // This holds whatever the questions are, since a new key may begin to test accents.
  claim @deductions.is_empty() or (@deductions.get(:tested_accents) else 0) > 0

pub Scheme is store.Row

pub data FreeAccents {}

pub fn Scheme.new(deductions: Deductions) -> Scheme {
  if not deductions.is_empty() and (deductions.get(:tested_accents) else 0) == 0 {
    fail FreeAccents {}
  }

  Scheme { deductions }
}

pub fn Scheme.empty() -> Scheme { Scheme { deductions: Map() } }

// Returns none if the scheme doesn't list the kind, for such a question.
fn Scheme.cost(self, question: Question, kind: Kind) -> Points? {
  claim match (result, @deduction(question, kind)) {
    (some(cost), some(percent)) => is_rounded_up(cost, percent, question.points)
    (none, none) => true
    else => false
  }

  fault: Fault = if kind is :accents and question.tests_accents {
    :tested_accents
  } else {
    :kind(kind)
  }

  percent = try @deductions.get(fault)

  // A unit is a hundredth, of a point or of a percent.
  Hundredths.units((question.points.units * percent.units).ceil_div(100 * 100))
}

// What a group earns, by its own ruling or else by the scheme. It's none while the group waits.
pub fn Scheme.points_for(self, question: Question, group: Group) -> Points? {
  claim @earns(question, group, result)
  claim if result is some(points) { points <= question.points }
  claim if question.tests_accents and group.has(:accents) { result != some(question.points) }

  if question.rulings.get(group) is some(points) { return points }
  if @deductions.is_empty() { return none }

  unlisted = group.filter(kind => @cost(question, kind) is none)
  fitting =
    question.rulings.filter((ruled, _) => has_all(group, ruled) and has_all(ruled, unlisted))
  prove every ruled: Group {
    fitting.get(ruled)
      == if @fits(question, group, ruled) { question.rulings.get(ruled) } else { none }
  }

  prove fitting.is_empty() == @no_ruling_fits(question, group)
  prove unlisted.is_empty() == @fits(question, group, [])

  if fitting.is_empty() and unlisted.is_empty() {
    return @deduct(question, group, question.points, covered: [])
  }

  var lowest: Points? = none
  for ruled, start in fitting {
    invariant if lowest is some(found) {
      any done, its_start in question.rulings {
        @starts_from(question, group, done)
          and found == max(its_start - @owed(question, group, done), 0)
      }
    }

    invariant every done, its_start in question.rulings {
      if @starts_from(question, group, done) and not _rest.has(done) {
        lowest is some(found) and found <= max(its_start - @owed(question, group, done), 0)
      }
    }

    if fitting.any((other, _) => has_all(other, ruled) and not has_all(ruled, other)) { continue }
    prove question.rulings.get(ruled) == some(start) and @starts_from(question, group, ruled)
    points = @deduct(question, group, start, covered: ruled)
    lowest = min(points, lowest else points)
  }

  prove every ruled, _ in question.rulings {
    if @fits(question, group, ruled) {
      question.rulings.has(@widened(question, group, ruled)) and lowest is not none
    }
  }

  lowest
}

// What's left of `start` once the group has paid for each of its kinds that isn't `covered`.
fn Scheme.deduct(self, question: Question, group: Group, start: Points, covered: [Kind]) -> Points {
  claim result == max(start - @owed(question, group, covered), 0)

  owed = Kind.all.sum(kind => {
    if group.has(kind) and not covered.has(kind) and @cost(question, kind) is some(cost) {
      cost
    } else {
      0
    }
  })

  max(start - owed, 0)
}

// Whether each ruling on a tested accent gives nothing, or else less than the same group earns with
// the right accents. With no scheme, `Question.rule` has seen to that. The groups that have no
// ruling need no check, as scheme_accents.stet proves.
pub fn Scheme.charges_for_accents(self, question: Question) -> Bool {
  claim result == @allows_rulings(question)

  if @deductions.is_empty() or not question.tests_accents { return true }

  question.rulings.all((group, points) => @charges_in_ruling(question, group, points))
}

fn Scheme.charges_in_ruling(self, question: Question, group: Group, points: Points) -> Bool {
  require not @deductions.is_empty()
  claim result == @allows_ruling(question, group, points)

  if not group.has(:accents) or points == 0 { return true }
  with_right_accents = Group.of(group.filter(kind => kind is not :accents)) else return true
  its_points = @points_for(question, with_right_accents) else return true
  points < its_points
}

fn has_all(kinds: [Kind], wanted: [Kind]) -> Bool {
  claim result == is_within(wanted, kinds)

  wanted.all(kind => kinds.has(kind))
}
