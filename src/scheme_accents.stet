// The proof that a tested accent costs points in every group, if it does in those with a ruling.
part of schemes

// What `charges_for_accents` checks.
pub spec fn Scheme.allows_rulings(self, question: Question) -> Bool {
  @deductions.is_empty()
    or not question.tests_accents
    or every group, points in question.rulings { @allows_ruling(question, group, points) }
}

spec fn Scheme.allows_ruling(self, question: Question, group: Group, points: Points) -> Bool {
  opaque

  if not group.has(:accents) or points == 0 { return true }
  right = other_kinds(group) else return true
  @waits_or_earns_more(question, right, points)
}

// The group's kinds apart from `accents`, or none if it has no others.
spec fn other_kinds(group: Group) -> Group? {
  opaque

  claim if group.has(:accents) {
    if result is some(rest) { adds(group, :accents, rest) } else { adds(group, :accents, []) }
  }

  Group.of(group.filter(kind => kind is not :accents))
}

spec fn Scheme.waits_or_earns_more(self, question: Question, group: Group, points: Points) -> Bool {
  if question.rulings.get(group) is some(own) { return points < own }
  if @no_ruling_fits(question, group) {
    return not @fits(question, group, []) or points < question.points - @owed(question, group, [])
  }

  every ruled, start in question.rulings {
    if @starts_from(question, group, ruled) { points < start - @owed(question, group, ruled) }
  }
}

// `State.rules` has the proof that each saved exam's scheme suits all of its questions.
pub spec fn Scheme.suits(self, question: Question) -> Bool {
  opaque

  question.has_canonical_rulings() and @allows_rulings(question)
}

pub proof fn the_key_makes_no_difference(scheme: Scheme, a: Question, b: Question) {
  claim if a.points == b.points
      and a.tests_accents == b.tests_accents
      and identical(a.rulings, b.rulings)
      and scheme.suits(a) {
    scheme.suits(b)
  }

  if a.points != b.points
      or a.tests_accents != b.tests_accents
      or not identical(a.rulings, b.rulings) {
    return
  }

  prove every group, points in a.rulings {
    scheme.allows_ruling(a, group, points) == scheme.allows_ruling(b, group, points)
  } by {
    if other_kinds(group) is some(right) {
      costs_ignore_the_key(scheme, a, b, right, [])
      prove every ruled, _ in a.rulings {
        scheme.fits(a, right, ruled) == scheme.fits(b, right, ruled)
          and scheme.owed(a, right, ruled) == scheme.owed(b, right, ruled)
      } by {
        costs_ignore_the_key(scheme, a, b, right, ruled)
      }
    }
  }
}

proof fn costs_ignore_the_key(
  scheme: Scheme,
  a: Question,
  b: Question,
  group: Group,
  ruled: [Kind],
) {
  require a.points == b.points and a.tests_accents == b.tests_accents
  claim scheme.fits(a, group, ruled) == scheme.fits(b, group, ruled)
  claim scheme.owed(a, group, ruled) == scheme.owed(b, group, ruled)
}

pub proof fn a_wrong_accent_costs_points(scheme: Scheme, question: Question, wrong: Group) {
  require scheme.suits(question) and question.tests_accents
  require wrong.has(:accents)
  claim if scheme.points_for(question, wrong) is some(points) and points > 0 {
    points < question.points
  }

  claim if scheme.points_for(question, wrong) is some(points)
      and other_kinds(wrong) is some(right)
      and scheme.points_for(question, right) is some(its_points) {
    points == 0 or points < its_points
  }

  if scheme.points_for(question, wrong) is some(points)
      and other_kinds(wrong) is some(right)
      and scheme.points_for(question, right) is some(its_points) {
    right_accents_earn_more(scheme, question, wrong, points, right, its_points)
  }
}

proof fn right_accents_earn_more(
  scheme: Scheme,
  question: Question,
  wrong: Group,
  points: Points,
  right: Group,
  its_points: Points,
) {
  require scheme.suits(question) and question.tests_accents
  require wrong.has(:accents) and other_kinds(wrong) == some(right)
  require scheme.earns(question, wrong, points) and scheme.earns(question, right, its_points)
  claim points == 0 or points < its_points

  if points == 0 or scheme.deductions.is_empty() { return }
  if question.rulings.has(wrong) { return }

  if question.rulings.get(right) is some(own) {
    is_below_a_ruling(scheme, question, wrong, points, right, right, own)
  } else if scheme.no_ruling_fits(question, right) {
    is_below_full_points(scheme, question, wrong, points, right)
  } else {
    prove every ruled, start in question.rulings {
      if scheme.starts_from(question, right, ruled) {
        points < start - scheme.owed(question, right, ruled)
      }
    } by {
      is_below_a_ruling(scheme, question, wrong, points, right, ruled, start)
    }
  }
}

// The scheme gives some `points` to `wrong`, which is `right` with a tested accent.
spec fn Scheme.marks_an_accent(
  self,
  question: Question,
  wrong: Group,
  points: Points,
  right: Group,
) -> Bool {
  @suits(question)
    and question.tests_accents
    and not @deductions.is_empty()
    and adds(wrong, :accents, right)
    and not question.rulings.has(wrong)
    and @earns(question, wrong, points)
    and points > 0
}

// `wrong` either starts from the same ruling and pays for the accent, or from a wider one that
// names `accents`. That one was checked against this ruling, and the rest cost the same in both.
proof fn is_below_a_ruling(
  scheme: Scheme,
  question: Question,
  wrong: Group,
  points: Points,
  right: Group,
  ruled: Group,
  start: Points,
) {
  require scheme.marks_an_accent(question, wrong, points, right)
  require question.rulings.get(ruled) == some(start) and scheme.starts_from(question, right, ruled)
  claim points < start - scheme.owed(question, right, ruled)

  prove scheme.cost(question, :accents) is some(cost) and cost > 0

  one_more_kind_is_paid_once(scheme, question, wrong, :accents, right, ruled)
  wider = scheme.widened(question, wrong, ruled)
  given = question.rulings.get(wider) else 0
  prove points <= given - scheme.owed(question, wrong, wider)
  if not wider.has(:accents) {
    prove scheme.fits(question, right, wider)
    same_kinds_are_one_group(wider, ruled)
    return
  }

  prove ruled.has(ruled[0])
  prove other_kinds(wider) is not none
  if other_kinds(wider) is some(between) {
    prove scheme.allows_ruling(question, wider, given)
    prove scheme.waits_or_earns_more(question, between, given)
    prove scheme.fits(question, right, between) and scheme.fits(question, between, ruled)
    prove every other, _ in question.rulings {
      if scheme.fits(question, between, other) { scheme.fits(question, right, other) }
    }

    same_kinds_are_one_group(between, ruled)

    // `between` starts from `ruled` too, so this is what the check of `wider` ensured.
    prove given < start - scheme.owed(question, between, ruled)
    costs_add_up(scheme, question, wrong, right, wider, between, ruled)
  }
}

// The same, where `right` starts from full points.
proof fn is_below_full_points(
  scheme: Scheme,
  question: Question,
  wrong: Group,
  points: Points,
  right: Group,
) {
  require scheme.marks_an_accent(question, wrong, points, right)
  require scheme.no_ruling_fits(question, right) and scheme.fits(question, right, [])
  claim points < question.points - scheme.owed(question, right, [])

  one_more_kind_is_paid_once(scheme, question, wrong, :accents, right, [])
  prove every wider, given in question.rulings {
    if scheme.fits(question, wrong, wider) and given > 0 {
      given - scheme.owed(question, wrong, wider)
        < question.points - scheme.owed(question, right, [])
    }
  } by {
    prove wider.has(:accents)
    if other_kinds(wider) is some(between) {
      prove scheme.waits_or_earns_more(question, between, given)

      costs_add_up(scheme, question, wrong, right, wider, between, [])
    } else {
      costs_add_up(scheme, question, wrong, right, wider, [], [])
    }
  }
}

proof fn costs_add_up(
  scheme: Scheme,
  question: Question,
  wrong: Group,
  right: Group,
  wider: Group,
  between: [Kind],
  ruled: [Kind],
) {
  require adds(wrong, :accents, right) and adds(wider, :accents, between)
  require is_within(ruled, between) and is_within(between, right)
  claim scheme.owed(question, right, ruled)
    == scheme.owed(question, between, ruled) + scheme.owed(question, wrong, wider)

  prove every kind: Kind {
    scheme.owed_for(question, right, ruled, kind)
      == scheme.owed_for(question, between, ruled, kind)
        + scheme.owed_for(question, wrong, wider, kind)
  }
}
