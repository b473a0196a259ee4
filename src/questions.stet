// A question, its key, the rulings on its groups and the appeals for its answers.
import server/store
import ./answers
import ./differences { Group, Kind }
import ./keys
import ./languages { Language }

pub type Hundredths = Decimal(2)
pub type Points = Hundredths where 0 <= it <= 1_000
pub type FullPoints = Hundredths where 0 < it <= 1_000

// `answer` is tidied, so a change to how answers are tidied needs an upgrade that tidies it again.
pub data Appeal { student: Text, answer: Text, points: Points }

pub type Question {
  pub readonly key: Text,
  pub readonly accepted: List<Text>,
  pub readonly points: FullPoints,
  pub readonly tests_accents: Bool,
  pub readonly rulings: Map<Group, Points> = Map(),
  pub readonly appeals: List<Appeal> = [],  // oldest first
}
  claim every _, earned in @rulings { earned <= @points }
  claim every appeal in @appeals { appeal.points <= @points }
  // A wrong accent costs something, unless there's nothing left to lose.
  // allow(slow-guard): ten kinds make at most 1,023 groups.
  claim every group, earned in @rulings {
    if @tests_accents and group.has(:accents) and earned > 0 {
      earned < @points and every other, its_points in @rulings {
        if other == group.filter(kind => kind is not :accents) { earned < its_points }
      }
    }
  }

pub Question is store.Row

pub fn Question.new(
  key: Str,
  language: Language,
  points: FullPoints,
  tests_accents: Bool,
) -> Question {
  Question { key, accepted: keys.expand(key, language), points, tests_accents }
}

pub spec fn Question.has_canonical_rulings(self) -> Bool {
  every group, _ in @rulings { differences.is_canonical(group) }
}

// For a question that was saved when answers were tidied differently.
pub fn Question.tidy_accepted(edit self) {
  @accepted = Set.of(@accepted.map(answer => answers.tidy(answer))).keys()
}

// For a question that was saved when keys were read differently. An early build took some keys that
// would be refused today, and those go on accepting what they did.
pub fn Question.read_key_again(edit self, language: Language) {
  @accepted = keys.expand(@key, language) catch _ { return }
}

// A ruling or an appeal means something else once a question's points or its test of accents have
// changed, so they only carry over to a question that has the same ones.
pub fn Question.inherit_decisions(edit self, earlier: Question) {
  if @points == earlier.points and @tests_accents == earlier.tests_accents {
    @rulings = earlier.rulings
    @appeals = earlier.appeals
  }
}

// Why a ruling or an appeal can't give the points that it asks for.
pub type PointsError = over_full_points | accent_ignored

pub spec fn are_canonical(changes: [(Group, Points?)]) -> Bool {
  every (group, _) in changes { differences.is_canonical(group) }
}

// Gives each group its points, or withdraws its ruling if those are none. The rulings are judged
// together, since one may only be fair beside another.
pub fn Question.rule(edit self, changes: [(Group, Points?)]) {
  claim if fails { identical(self, old self) }
  claim if (old self).has_canonical_rulings() and are_canonical(changes) {
    @has_canonical_rulings()
  }

  var rulings = @rulings
  for (group, earned) in changes {
    if earned is some(points) { rulings[group] = points } else { _ = rulings.swap_remove(group) }
  }

  if rulings.any((_, earned) => earned > @points) { fail PointsError.over_full_points }
  if @tests_accents
      and rulings.any((group, earned) => ignores_accents(group, earned, rulings, @points)) {
    fail PointsError.accent_ignored
  }

  @rulings = rulings
}

fn ignores_accents(
  group: Group,
  earned: Points,
  rulings: Map<Group, Points>,
  full: Points,
) -> Bool {
  if not group.has(:accents) or earned == 0 { return false }
  with_right_accents = Group.of(group.filter(kind => kind is not :accents))
  if with_right_accents is some(other) and rulings.get(other) is some(its_points) {
    return earned >= its_points
  }

  earned >= full
}

// Replaces any earlier appeal of that student's. `group` is the one that their answer is in.
pub fn Question.settle(edit self, take appeal: Appeal, group: Group) {
  claim if fails { identical(self, old self) }

  if appeal.points > @points { fail PointsError.over_full_points }
  if not @is_in_force(appeal, group) { fail PointsError.accent_ignored }
  @withdraw_appeal(appeal.student)
  @appeals.push(appeal)
}

pub fn Question.withdraw_appeal(edit self, student: Str) {
  claim identical(@appeals, (old @appeals).filter(appeal => appeal.student != student))

  @end_appeals(appeal => appeal.student == student)
}

pub fn Question.end_appeals(edit self, is_over: fn(Appeal) -> Bool) {
  @appeals.retain(appeal => not is_over(appeal))
}

// What a tidied answer in `group` earns by an appeal, if any. It doesn't matter whose the appeal
// is, since identical answers have to earn identical points.
pub fn Question.appealed_points(self, answer: Str, group: Group) -> Points? {
  // Points only come from an appeal for this very answer, and never free a tested accent.
  claim if result is some(points) {
    any appeal in @appeals { appeal.answer == answer and appeal.points == points }
  }

  claim if @tests_accents and group.has(:accents) { result != some(@points) }

  // That's the only reason for an appeal to be passed over.
  claim every appeal in @appeals {
    if appeal.answer == answer and result is none {
      @tests_accents and group.has(:accents) and appeal.points == @points
    }
  }

  @appeals.last_where(appeal => appeal.answer == answer and @is_in_force(appeal, group))?.points
}

// An appeal stands aside while the key accepts its answer, which is then in no `group`, or while it
// would give full points to a tested accent. A new key can bring either about after it's settled.
pub fn Question.is_in_force(self, appeal: Appeal, group: Group?) -> Bool {
  kinds = group else return false
  not (@tests_accents and kinds.has(:accents) and appeal.points == @points)
}
