import json
import ./questions { FullPoints }

fn scheme_of(deductions: Str) -> Scheme { Scheme(json.decode<Deductions>(deductions)) }

fn question(points: FullPoints = 2, tests_accents: Bool = true) -> Question {
  Question("le café noir", points, tests_accents) catch _ { panic("that's a key") }
}

test "a scheme that isn't empty has to charge for tested accents" {
  expect Scheme(Map()) == Scheme.empty()
  expect scheme_of(`{"tested_accents":0.01}`) succeeds
  expect scheme_of(`{"tested_accents":0}`) fails FreeAccents {}
  expect scheme_of(`{"capitals":0}`) fails FreeAccents {}
  expect scheme_of(`{"accents":25}`) fails FreeAccents {}
}

test "a cost is rounded up to a hundredth of a point" {
  scheme = scheme_of(`{"tested_accents":0.01,"articles":33.33,"capitals":0,"endings":100}`)
  expect scheme.cost(question(0.01), :accents) == 0.01
  expect scheme.cost(question(1_000), :accents) == 0.1
  expect scheme.cost(question(0.4), :articles) == 0.14
  expect scheme.cost(question(3), :articles) == 1
  expect scheme.cost(question(1_000), :capitals) == 0
  expect scheme.cost(question(1_000), :endings) == 1_000
  expect scheme.cost(question(), :spelling) is none
}

test "accents have one deduction where they're tested, and another where they aren't" {
  both = scheme_of(`{"tested_accents":25,"accents":10}`)
  expect both.cost(question(), :accents) == 0.5
  expect both.cost(question(tests_accents: false), :accents) == 0.2

  only_tested = scheme_of(`{"tested_accents":25}`)
  expect only_tested.cost(question(tests_accents: false), :accents) is none
}
