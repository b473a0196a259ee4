import json
import ./questions { FullPoints }

fn scheme_of(deductions: Str) -> Scheme { Scheme(json.decode<Deductions>(deductions)) }

fn question(points: FullPoints = 2, tests_accents: Bool = true) -> Question {
  Question("le café noir", :french, points, tests_accents) catch _ { panic("that's a key") }
}

test "a scheme that isn't empty has to charge for tested accents" {
  expect Scheme(Map()) == Scheme.empty()
  expect scheme_of(`{"tested_accents":0.01}`) succeeds
  expect scheme_of(`{"tested_accents":0}`) fails FreeAccents {}
  expect scheme_of(`{"capitals":0}`) fails FreeAccents {}
  expect scheme_of(`{"accents":25}`) fails FreeAccents {}
}

test "a cost is rounded up to a hundredth of a point" {
  scheme = scheme_of(`{"tested_accents":0.01,"articles":33.33,"capitals":0,"endings":100}`)
  expect scheme.cost(question(0.01), :accents) == 0.01
  expect scheme.cost(question(1_000), :accents) == 0.1
  expect scheme.cost(question(0.4), :articles) == 0.14
  expect scheme.cost(question(3), :articles) == 1
  expect scheme.cost(question(1_000), :capitals) == 0
  expect scheme.cost(question(1_000), :endings) == 1_000
  expect scheme.cost(question(), :spelling) is none
}

test "accents have one deduction where they're tested, and another where they aren't" {
  both = scheme_of(`{"tested_accents":25,"accents":10}`)
  expect both.cost(question(), :accents) == 0.5
  expect both.cost(question(tests_accents: false), :accents) == 0.2

  only_tested = scheme_of(`{"tested_accents":25}`)
  expect only_tested.cost(question(tests_accents: false), :accents) is none
}

fn usual() -> Scheme {
  scheme_of(`{"capitals":0,"accents":0,"tested_accents":25,"articles":25,"endings":50}`)
}

test "a group with no ruling pays for each of its kinds, down to 0" {
  expect usual().points_for(question(), [:capitals]) == 2
  expect usual().points_for(question(), [:articles, :endings]) == 0.5
  expect usual().points_for(question(0.01), [:accents, :articles, :endings]) == 0
}

test "a kind that the scheme doesn't list waits for a ruling that names it" {
  var asked = question()
  asked.rule([([:capitals], 2), ([:spelling], 1)])
  expect usual().points_for(asked, [:capitals, :word_order]) is none

  asked.rule([([:word_order], 1.5)])
  expect usual().points_for(asked, [:capitals, :word_order]) == 1.5
  expect usual().points_for(asked, [:accents, :word_order]) == 1

  // Two rulings aren't put together, and without a scheme none reaches another group.
  expect usual().points_for(asked, [:word_order, :spelling]) is none
  expect Scheme.empty().points_for(asked, [:capitals, :word_order]) is none
}

test "a ruling takes the place of full points, but doesn't reach a group with fewer kinds" {
  var asked = question()
  asked.rule([([:articles, :endings], 2)])
  expect usual().points_for(asked, [:capitals, :articles, :endings]) == 2
  expect usual().points_for(asked, [:endings]) == 1
}

test "the lowest result counts, of the rulings that aren't part of another" {
  var asked = question()
  asked.rule([([:endings], 2), ([:articles], 1.25)])
  expect usual().points_for(asked, [:capitals, :articles, :endings]) == 0.25

  asked.rule([([:articles, :endings], 1.75)])
  expect usual().points_for(asked, [:capitals, :articles, :endings]) == 1.75

  // This one has fewer kinds, but isn't part of the last.
  asked.rule([([:capitals], 2)])
  expect usual().points_for(asked, [:capitals, :articles, :endings]) == 0.5
}
