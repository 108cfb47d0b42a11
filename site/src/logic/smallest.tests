import random
import ./cases { all_cases, conditions }
import ./helpers { case_of, rule_of }
import ./round { Round }
import ./rule { Rule }
import ./writer { Style, write_rule }

// Answers each question with any of its valid pairs.
fn finished(rule: Rule, inherited: List<Case>, seed: u32) -> Round {
  var round = Round(rule, inherited), rng = random.new(seed)
  while round.first_open() is some(condition) {
    start = rng.choice(all_cases(round.count)) else panic("a truth table has rows")
    _ = round.submit(Pair.flipping(start, condition))
  }

  round
}

// The ticket's words: it holds a valid pair for every condition that has one.
fn is_complete(test_set: [Case], rule: Rule) -> Bool {
  table = all_cases(rule.condition_count())
  conditions(rule.condition_count()).all(condition => {
    starts = table.filter(it => rule.outcome(it) != rule.outcome(it.flipped(condition)))
    starts.is_empty() or starts.any(it => test_set.has(it) and test_set.has(it.flipped(condition)))
  })
}

// Every way to add `more` of the `others` to a set.
fn extensions(start: List<Case>, others: [Case], more: Int) -> List<List<Case>> {
  if more == 0 { return [start] }
  var found = List<List<Case>>()
  for at, case in others {
    found.append(extensions(start + [case], others[at + 1..], more - 1))
  }

  found
}

// Tries every set of each size in turn.
fn lean_sets(round: Round) -> List<List<Case>> {
  others = all_cases(round.count).filter(case => not round.inherited.has(case))
  for more in 0..=others.size {
    found = extensions(round.inherited, others, more).filter(it => is_complete(it, round.rule))
    if not found.is_empty() { return found }
  }

  panic("the whole truth table is complete")
}

test "the smallest set is lean, and no lean set keeps more of her rows" (
  seed: u32,
  is_larger: Bool,
  has_repeat: Bool,
  is_handover: Bool,
) {
  set_time_limit(2m)
  var rng = random.new(seed)
  written = write_rule(edit rng, Style { count: if is_larger { 4 } else { 3 }, has_repeat }, none)
  inherited = rng.sample(all_cases(written.count), if is_handover { rng.between(1, 5) } else { 0 })
  round = finished(written.rule, inherited, seed)
  smallest = round.smallest_set() else panic("it's finished")

  lean = lean_sets(round)
  expect lean.any(it => it.size == smallest.size and it.all(case => smallest.has(case)))
  hers = round.test_set()
  expect lean.map(it => it.count(case => hers.has(case))).max()
    == smallest.count(case => hers.has(case))
}

test "six conditions that are each written once take seven cases" {
  rule = rule_of(
    each(
      "(A and B) or (C and D) or (E and G)",
      "(A or B or C) and (D or E or G)",
      "not (A or (not B and not (C or D))) and (E or not G)",
    )
  )

  smallest = finished(rule, [], u32(each(1..=3))).smallest_set() else panic("it's finished")
  expect smallest.size == 7 and is_complete(smallest, rule)
}

test "an unfinished round names no smallest set" {
  expect Round(rule_of("A and B"), [case_of("TT")]).smallest_set() is none
}
