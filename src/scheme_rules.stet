// The scheme's rules in README.md's words, which the code is proved to follow.
part of schemes

spec fn Scheme.deduction(self, question: Question, kind: Kind) -> Percent? {
  if kind is not :accents or not question.tests_accents { return @deductions.get(:kind(kind)) }
  @deductions.get(:tested_accents)
}

spec fn is_rounded_up(cost: Points, percent: Percent, full: Points) -> Bool {
  10_000 * (cost.units - 1) < percent.units * full.units <= 10_000 * cost.units
}

// The costs of the group's kinds that aren't among `ruled`.
spec fn Scheme.owed(self, question: Question, group: [Kind], ruled: [Kind]) -> Hundredths {
  opaque

  claim result >= 0
  claim if is_within(group, ruled) { result == 0 }
  claim if group.has(:accents) and not ruled.has(:accents) {
    result >= (@cost(question, :accents) else 0)
  }

  Kind.all.sum(kind => @owed_for(question, group, ruled, kind))
}

spec fn Scheme.owed_for(
  self,
  question: Question,
  group: [Kind],
  ruled: [Kind],
  kind: Kind,
) -> Hundredths {
  opaque

  if group.has(kind) and not ruled.has(kind) { @cost(question, kind) else 0 } else { 0 }
}

spec fn is_within(part: [Kind], whole: [Kind]) -> Bool {
  every kind: Kind {
    if part.has(kind) { whole.has(kind) }
  }
}

spec fn Scheme.fits(self, question: Question, group: [Kind], ruled: [Kind]) -> Bool {
  is_within(ruled, group) and every kind: Kind {
    if group.has(kind) and not ruled.has(kind) { @deduction(question, kind) is not none }
  }
}

// A ruling on `ruled` fits, and isn't dropped for another that does.
spec fn Scheme.starts_from(self, question: Question, group: [Kind], ruled: Group) -> Bool {
  @fits(question, group, ruled) and every other, _ in question.rulings {
    if @fits(question, group, other) and is_within(ruled, other) { is_within(other, ruled) }
  }
}

// Dropping rulings never leaves none: each that fits is within one that's kept.
spec fn Scheme.widened(self, question: Question, group: [Kind], ruled: Group) -> Group {
  require question.rulings.has(ruled) and @fits(question, group, ruled)
  decreases Kind.all.count(kind => not ruled.has(kind))
  claim question.rulings.has(result) and @starts_from(question, group, result)
  claim is_within(ruled, result)

  wider = question.rulings.keys().first_where(
    other => @fits(question, group, other)
      and is_within(ruled, other)
      and not is_within(other, ruled)
  )
  if wider is some(other) { @widened(question, group, other) } else { ruled }
}

spec fn Scheme.no_ruling_fits(self, question: Question, group: [Kind]) -> Bool {
  every ruled, _ in question.rulings { not @fits(question, group, ruled) }
}

pub spec fn Scheme.earns(self, question: Question, group: Group, earned: Points?) -> Bool {
  opaque

  if question.rulings.has(group) { return earned == question.rulings.get(group) }
  if @deductions.is_empty() { return earned is none }
  if @no_ruling_fits(question, group) {
    if not @fits(question, group, []) { return earned is none }
    return earned is some(points) and points == max(question.points - @owed(question, group, []), 0)
  }

  points = earned else return false
  is_a_result = any ruled, start in question.rulings {
    @starts_from(question, group, ruled) and points == max(start - @owed(question, group, ruled), 0)
  }

  is_a_result and every ruled, start in question.rulings {
    if @starts_from(question, group, ruled) {
      points <= max(start - @owed(question, group, ruled), 0)
    }
  }
}
