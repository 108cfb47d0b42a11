import random
import ./cases { all_cases }
import ./helpers { case_of, is_valid, rule_of }
import ./plain_search { is_complete, lean_sets }
import ./round { Round }
import ./rule { Rule }
import ./writer { Style, write_rule }

// Answers each question with any of its valid pairs.
fn finished(rule: Rule, inherited: List<Case>, seed: u32) -> Round {
  var round = Round(rule, inherited), rng = random.new(seed)
  while round.first_open() is some(condition) {
    start = rng.choice(all_cases(round.count)) else panic("a truth table has rows")
    _ = round.submit(Pair.flipping(start, condition))
  }

  round
}

test "the smallest set is lean, and no lean set keeps more of her rows" (
  seed: u32,
  is_larger: Bool,
  has_repeat: Bool,
  is_handover: Bool,
) {
  set_time_limit(2m)
  var rng = random.new(seed)
  written = write_rule(edit rng, Style { count: if is_larger { 4 } else { 3 }, has_repeat }, none)
  inherited = rng.sample(all_cases(written.count), if is_handover { rng.between(1, 5) } else { 0 })
  round = finished(written.rule, inherited, seed)
  smallest = round.smallest_set() else panic("it's finished")

  lean = lean_sets(round)
  expect lean.any(it => it.size == smallest.size and it.all(case => smallest.has(case)))
  hers = round.test_set()
  expect lean.map(it => it.count(case => hers.has(case))).max()
    == smallest.count(case => hers.has(case))
}

test "six conditions that are each written once take seven cases" {
  rule = rule_of(
    each(
      "(A and B) or (C and D) or (E and G)",
      "(A or B or C) and (D or E or G)",
      "not (A or (not B and not (C or D))) and (E or not G)",
    )
  )

  smallest = finished(rule, [], u32(each(1..=3))).smallest_set() else panic("it's finished")
  expect smallest.size == 7 and is_complete(smallest, rule)
}

test "an unfinished round names no smallest set" {
  expect Round(rule_of("A and B"), [case_of("TT")]).smallest_set() is none
}

test "she can reach the smallest set from any answers, and it doesn't change on the way" (
  seed: u32,
  count: writer.RuleSize,
  has_repeat: Bool,
  is_handover: Bool,
) {
  set_time_limit(2m)
  var rng = random.new(seed)
  rule = write_rule(edit rng, Style { count, has_repeat }, none).rule
  inherited = rng.sample(all_cases(count), if is_handover { rng.between(1, 8) } else { 0 })
  var round = finished(rule, inherited, seed)
  goal = round.smallest_set() else panic("it's finished")
  for case in goal {
    if round.test_set().has(case) { continue }
    second = goal.first_where(it => is_valid(rule, Pair { first: case, second: it }))
      else panic("it has no partner")
    round.add(Pair { first: case, second })
    expect round.smallest_set() is some(now) and now.all(it => goal.has(it))
  }

  for case in round.test_set().filter(it => not goal.has(it)) {
    round.drop(case)
    expect round.smallest_set() is some(now) and now.all(it => goal.has(it))
  }

  expect round.test_set().size == goal.size and round.fewer_cases() is none

  // The page never deals a handover that has no gap.
  expect round.counts_as_lean or round.questions.is_empty()
}
