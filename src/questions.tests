fn question(tests_accents: Bool) -> Question {
  Question("élève", 2, tests_accents) catch _ { panic("that's a key") }
}

test "a ruling is made, changed and withdrawn" {
  var easy = question(false)
  easy.rule([([:accents], 2), ([:endings], 1)])
  easy.rule([([:endings], 0.5)])
  expect easy.rulings == Map.of_pairs([([:accents], 2), ([:endings], 0.5)])

  easy.rule([([:accents], none), ([:spelling], none)])
  expect easy.rulings.keys() == [[:endings]]
}

test "no group earns more than full points" {
  var either = question(each(false, true))
  expect either.rule([([:endings], 1), ([:capitals], 2.01)]) fails :over_full_points
  expect either.rulings.is_empty()
}

test "a wrong accent can't earn full points where accents are tested" {
  var strict = question(true)
  expect strict.rule([([:accents], 2)]) fails :accent_ignored
  expect strict.rule([([:accents, :capitals], 2)]) fails :accent_ignored
  strict.rule([([:accents], 1.99), ([:capitals], 2)])
}

test "a wrong accent costs something on top of other differences, whichever is ruled first" {
  var strict = question(true)
  strict.rule([([:endings], 1)])
  expect strict.rule([([:accents, :endings], 1)]) fails :accent_ignored

  strict.rule([([:accents, :endings], 0.5)])
  expect strict.rule([([:endings], 0.5)]) fails :accent_ignored
  strict.rule([([:endings], 0), ([:accents, :endings], 0)])
}

test "rulings outlast a change to the key, but not to the points or the test of accents" {
  var earlier = question(false)
  earlier.rule([([:accents], 2)])

  (points, tests_accents): (FullPoints, Bool) = (each(2, 4), each(false, true))
  var later = Question("élève|étudiant", points, tests_accents)
  later.inherit_rulings(earlier)
  expect later.rulings.size == if points == 2 and not tests_accents { 1 } else { 0 }
}

test "a key that was saved with an invisible character accepts the same answer once it's upgraded" {
  pasted = "\u{202a}élève\u{202c}"
  var saved = Question {
    key: "{pasted}|élève",
    accepted: [pasted, "élève"],
    points: 2,
    tests_accents: true,
  }

  saved.tidy_accepted()
  expect saved.accepted == ["élève"] and saved.accepted == Question(saved.key, 2, true).accepted
}
