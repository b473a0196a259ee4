// What NOTES.md promises a student, whatever mix of scheme and rulings marks their answer.
part of schemes

pub proof fn a_ruling_is_never_overridden(scheme: Scheme, question: Question, group: Group) {
  claim if question.rulings.get(group) is some(points) {
    scheme.points_for(question, group) == some(points)
  }
}

pub proof fn only_a_ruling_decides_an_unlisted_kind(
  scheme: Scheme,
  question: Question,
  group: Group,
  kind: Kind,
) {
  require group.has(kind) and scheme.deduction(question, kind) is none
  claim if scheme.points_for(question, group) is some(points) {
    any ruled, start in question.rulings {
      ruled.has(kind) and is_within(ruled, group) and points <= start
    }
  }
}

pub proof fn no_scheme_leaves_just_the_rulings(scheme: Scheme, question: Question, group: Group) {
  require scheme.deductions.is_empty()
  claim scheme.points_for(question, group) == question.rulings.get(group)
}

// `group` has the kinds of `rest`, and `kind` too.
spec fn adds(group: Group, kind: Kind, rest: [Kind]) -> Bool {
  not rest.has(kind) and every each: Kind { group.has(each) == (each == kind or rest.has(each)) }
}

spec fn Scheme.is_free(self, question: Question, kind: Kind) -> Bool {
  @deduction(question, kind) == some(0)
    and every ruled, _ in question.rulings { not ruled.has(kind) }
}

pub proof fn a_free_kind_alone_earns_full_points(
  scheme: Scheme,
  question: Question,
  group: Group,
  kind: Kind,
) {
  require scheme.is_free(question, kind) and adds(group, kind, [])
  claim scheme.points_for(question, group) == some(question.points)

  prove every ruled, _ in question.rulings { ruled.has(ruled[0]) and not group.has(ruled[0]) }

  one_more_kind_is_paid_once(scheme, question, group, kind, [], [])
}

pub proof fn a_free_kind_changes_nothing(
  scheme: Scheme,
  question: Question,
  group: Group,
  kind: Kind,
  rest: Group,
) {
  require scheme.is_free(question, kind) and adds(group, kind, rest)
  require question.has_canonical_rulings()
  claim scheme.points_for(question, group) == scheme.points_for(question, rest)

  one_more_kind_is_paid_once(scheme, question, group, kind, rest, [])
  prove every ruled, _ in question.rulings {
    scheme.fits(question, group, ruled) == scheme.fits(question, rest, ruled)
      and scheme.owed(question, group, ruled) == scheme.owed(question, rest, ruled)
  } by {
    one_more_kind_is_paid_once(scheme, question, group, kind, rest, ruled)
  }

  prove every ruled, _ in question.rulings {
    scheme.starts_from(question, group, ruled) == scheme.starts_from(question, rest, ruled)
  }

  if question.rulings.has(rest) {
    prove every ruled, _ in question.rulings {
      if scheme.starts_from(question, group, ruled) { ruled == rest }
    } by {
      same_kinds_are_one_group(ruled, rest)
    }
  }
}

proof fn same_kinds_are_one_group(a: Group, b: Group) {
  claim if is_canonical(a) and is_canonical(b) and is_within(a, b) and is_within(b, a) { a == b }
}

proof fn one_more_kind_is_paid_once(
  scheme: Scheme,
  question: Question,
  group: Group,
  kind: Kind,
  rest: [Kind],
  ruled: [Kind],
) {
  require adds(group, kind, rest) and not ruled.has(kind)
  claim if scheme.cost(question, kind) is some(cost) {
    scheme.fits(question, group, ruled) == scheme.fits(question, rest, ruled)
      and scheme.owed(question, group, ruled) == scheme.owed(question, rest, ruled) + cost
  }

  prove every each: Kind {
    scheme.owed_for(question, group, ruled, each)
      == scheme.owed_for(question, rest, ruled, each)
        + if each == kind { scheme.cost(question, kind) else 0 } else { 0 }
  }
}
