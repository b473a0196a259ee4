fn question(tests_accents: Bool) -> Question {
  Question("élève", :french, 2, tests_accents) catch _ { panic("that's a key") }
}

test "a ruling is made, changed and withdrawn" {
  var easy = question(false)
  easy.rule([([:accents], 2), ([:endings], 1)])
  easy.rule([([:endings], 0.5)])
  expect easy.rulings == Map.of_pairs([([:accents], 2), ([:endings], 0.5)])

  easy.rule([([:accents], none), ([:spelling], none)])
  expect easy.rulings.keys() == [[:endings]]
}

test "no group earns more than full points" {
  var either = question(each(false, true))
  expect either.rule([([:endings], 1), ([:capitals], 2.01)]) fails :over_full_points
  expect either.rulings.is_empty()
}

test "a wrong accent can't earn full points where accents are tested" {
  var strict = question(true)
  expect strict.rule([([:accents], 2)]) fails :accent_ignored
  expect strict.rule([([:accents, :capitals], 2)]) fails :accent_ignored
  strict.rule([([:accents], 1.99), ([:capitals], 2)])
}

test "a wrong accent costs something on top of other differences, whichever is ruled first" {
  var strict = question(true)
  strict.rule([([:endings], 1)])
  expect strict.rule([([:accents, :endings], 1)]) fails :accent_ignored

  strict.rule([([:accents, :endings], 0.5)])
  expect strict.rule([([:endings], 0.5)]) fails :accent_ignored
  strict.rule([([:endings], 0), ([:accents, :endings], 0)])
}

test "rulings outlast a change to the key, but not to the points or the test of accents" {
  var earlier = question(false)
  earlier.rule([([:accents], 2)])

  (points, tests_accents): (FullPoints, Bool) = (each(2, 4), each(false, true))
  var later = Question("élève|étudiant", :french, points, tests_accents)
  later.inherit_decisions(earlier)
  expect later.rulings.size == if points == 2 and not tests_accents { 1 } else { 0 }
}

test "a key that was saved with an invisible character accepts the same answer once it's upgraded" {
  pasted = "\u{202a}élève\u{202c}"
  var saved = Question {
    key: "{pasted}|élève",
    accepted: [pasted, "élève"],
    points: 2,
    tests_accents: true,
  }

  saved.tidy_accepted()
  expect saved.accepted == ["élève"]
    and saved.accepted == Question(saved.key, :french, 2, true).accepted
}

test "a saved key that would be refused today goes on accepting what it did" {
  var saved = Question {
    key: "oui|\u{2bc}",
    accepted: ["oui", "'"],
    points: 2,
    tests_accents: true,
  }

  saved.read_key_again(:french)
  expect saved.accepted == ["oui", "'"]
}

fn appeal(student: Str, points: Points, answer: Str = "étudiant") -> Appeal {
  Appeal { student, answer, points }
}

const other_words: Group = [:different_words]

test "an appeal is settled, replaced and withdrawn, for just its answer" {
  var either = question(each(false, true))
  either.settle(appeal("s1", 2), other_words)
  either.settle(appeal("s1", 0.5), other_words)
  expect either.appeals == [appeal("s1", 0.5)]
  expect either.appealed_points("étudiant", other_words) == 0.5
  expect either.appealed_points("Étudiant", other_words) is none

  either.withdraw_appeal("s1")
  expect either.appealed_points("étudiant", other_words) is none
}

test "of the appeals for one answer, the latest that's left sets its points" {
  var easy = question(false)
  for settled in [appeal("s1", 1.5), appeal("s2", 1), appeal("s1", 0.5)] {
    easy.settle(settled, other_words)
    expect easy.appealed_points("étudiant", other_words) == settled.points
  }

  easy.withdraw_appeal("s1")
  expect easy.appealed_points("étudiant", other_words) == 1
}

test "an appeal gives no more than full points, and less for a wrong accent that's tested" {
  var strict = question(true), easy = question(false)
  strict.settle(appeal("s1", 1.99, "eleve"), [:accents])
  expect strict.settle(appeal("s1", 2, "eleve"), [:accents]) fails :accent_ignored
  expect strict.appeals == [appeal("s1", 1.99, "eleve")]

  easy.settle(appeal("s1", 2, "eleve"), [:accents])
  expect easy.settle(appeal("s1", 2.01, "eleve"), [:accents]) fails :over_full_points
}
