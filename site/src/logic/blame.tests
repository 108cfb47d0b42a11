import random { Rng }
import ./cases { all_cases, conditions, letter }
import ./drill { Drill }
import ./exercise { Exercise }
import ./feedback { explain, listed }
import ./helpers { is_valid, pair_of, rule_of, run_on }
import ./nesting { Nesting }
import ./review { finding }
import ./round { Round }
import ./writer { Style, write_rule }

// README.md's words: flipping it in both cases, alone or with others, makes her pair valid, and no
// smaller part of those flips would.
fn switches_that_help(round: Round, miss: Pair, condition: Condition) -> List<Condition> {
  ways = all_cases(round.count)
    .filter(case => round.rule.outcome(case) != round.rule.outcome(case.flipped(condition)))
    .map(case => Pair { first: miss.first, second: case }.differences())

  ways
    .filter(way => not ways.any(fewer => fewer.size < way.size and fewer.all(it => way.has(it))))
    .flat_map(way => way)
}

// Whether, at some gate, one input goes true and another goes false, and no other holds the gate.
fn paths_cancel(rule: Rule, miss: Pair) -> Bool {
  if rule is :negation(inner) { return paths_cancel(inner, miss) }
  :group(gate, inputs) = rule else return false
  wires = inputs.map(input => (input.outcome(miss.first), input.outcome(miss.second)))
  is_held = wires.has((gate is :any_of, gate is :any_of))
  (wires.has((false, true)) and wires.has((true, false)) and not is_held)
    or inputs.any(input => paths_cancel(input, miss))
}

// A miss that's put down to cancelling out has no switches `named`.
data Expected {
  named: List<Condition> = [],
  red: List<Condition> = [],
  masks: List<Meeting> = [],
  nesting: Nesting? = none,
}

fn expected_of(round: Round, miss: Pair, condition: Condition) -> Expected {
  helping = switches_that_help(round, miss, condition)
  has_pair = round.standing(condition) is not :impossible
  var expected = Expected {}
  for mask in masks_in_the_way(round.rule, miss, condition) {
    switches = causes(mask.other, miss.first).filter(it => helping.has(it) or not has_pair)
    if switches.is_empty() { continue }
    if expected.masks.is_empty() {
      expected.named = switches
      expected.nesting = Nesting.at(mask)
    }

    expected.red.extend(switches)
    expected.masks.push(mask)
  }

  if paths_cancel(round.rule, miss) { return Expected { red: expected.red, masks: expected.masks } }
  if expected.masks.is_empty() { Expected { named: helping, red: helping } } else { expected }
}

// Each pair is taken one way round or the other.
fn misses_in(edit rng: Rng, rule: Rule) -> List<(Pair, Condition)> {
  var found = List<(Pair, Condition)>()
  for case in all_cases(rule.condition_count()) {
    for condition in conditions(rule.condition_count()) {
      partner = case.flipped(condition)
      if case.is_on(condition) or rule.outcome(case) != rule.outcome(partner) { continue }
      found.push(
        (Pair.flipping(if rng.chance(0.5) { case } else { partner }, condition), condition)
      )
    }
  }

  found
}

// Checks the verdict, what turns red, the list and a review, for every miss that the rule allows.
fn check_misses(edit rng: Rng, rule: Rule) {
  round = Round(rule, [])
  if round.questions.is_empty() { return }
  var start = Drill(1)
  start.exercise = Exercise(:oil, round)
  for (miss, condition) in misses_in(edit rng, rule) {
    var drill = copy start
    run_on(edit drill, miss)
    run = drill.exercise.current_run() else panic("it has just been run")
    found = run.blame(rule) else panic("it's a miss")

    (expected, name) = (expected_of(round, miss, condition), letter(condition))
    expect (rule.notation(), listed(found.culprits)) == (rule.notation(), listed(expected.red))
    expect found.masks == expected.masks
    expect (found.stop is :cancelled) == paths_cancel(rule, miss)
    (title, reason) = if expected.named.is_empty() {
      ("{name} cancelled itself out", "it cancelled itself out")
    } else {
      ("{listed(expected.named)} masked {name}", "{listed(expected.named)} masked it")
    }

    feedback = explain(rule, run)
    expect feedback.title == title
    for at, mask in expected.masks {
      (part, value) = (mask.other.bracketed(), mask.other.outcome(miss.second))
      is_first = at == 0 and expected.nesting is not none
      expect feedback.detail.contains(
        if is_first { ": {part} is {value} in both cases" } else { "where {part} is {value}." }
      )
    }

    if not round.is_open(condition) { continue }
    expect drill.watch_list.traps.first()?.nesting == expected.nesting
    expect finding(Round(rule, [miss.first, miss.second]), condition).ends_with(", but {reason}.")
  }
}

test "every miss in a rule with a repeat is put down to what README.md says" (seed: Int) {
  set_time_limit(2m)
  var rng = random.new(seed)
  for count in [3, 3, 3, 3, 4, 4, 4, 5] {
    check_misses(edit rng, write_rule(edit rng, Style { count, has_repeat: true }, none).rule)
  }
}

// Gives each input any of the first three letters.
fn relabeled(edit rng: Rng, rule: Rule) -> Rule {
  match rule {
    :input(_) => :input(rng.below(3))
    :negation(inner) => :negation(relabeled(edit rng, inner))
    :group(gate, parts) => :group(gate, parts.map(part => relabeled(edit rng, part)))
  }
}

// The page deals no such rule, but a save can hold one.
test "so is every miss in a rule with any number of repeats" (seed: Int, style: Style) {
  set_time_limit(2m)
  var rng = random.new(seed)
  rule = relabeled(edit rng, write_rule(edit rng, style, none).rule)
  if Set.of(rule.inputs()).size == rule.condition_count() { check_misses(edit rng, rule) }
}

test "with no repeat, every mask is blamed with all of its switches, and the innermost is named" (
  seed: Int,
  count: writer.RuleSize,
  nesting: Nesting?,
) {
  set_time_limit(2m)
  var rng = random.new(seed)
  rule = write_rule(edit rng, Style { count }, nesting).rule
  for (miss, condition) in misses_in(edit rng, rule) {
    held = masks(rule, miss, condition)
    expect blame(rule, miss, condition) == Blame {
      stop: :mask(held[0], causes(held[0].other, miss.first)),
      masks: held,
      culprits: held.flat_map(mask => causes(mask.other, miss.first)),
    }
  }
}

// It takes a damaged save for the cases to differ in such a condition.
test "a miss on a condition that isn't in the rule is blamed on nothing" {
  expect blame(rule_of("A and B"), pair_of("TTF", "TTT"), 2)
    == Blame { stop: :cancelled, masks: [], culprits: [] }
}

fn in_the_way(rule: Str, first: Str, second: Str, condition: Condition) -> List<Rule> {
  masks_in_the_way(rule_of(rule), pair_of(first, second), condition).map(mask => mask.other)
}

test "only the masks that keep a repeated condition from the outcome are in her way" {
  // One path is open, and it's stopped beyond the join, or at it.
  expect in_the_way("((A and B) or (A and C)) and D", "FFTF", "TFTF", 0) == [rule_of("D")]
  expect in_the_way("(A and B) or (A and C) or D", "FFTT", "TFTT", 0) == [rule_of("D")]

  // One path holds the join, and then both do.
  expect in_the_way("(A and B) or not ((A or C) and D)", "FFTF", "TFTF", 0) == [rule_of("D")]
  expect in_the_way("(A or B) or not (A and C)", "FTF", "TTF", 0) == [rule_of("B"), rule_of("C")]

  // Either of a path's two masks would make it hold the join.
  expect in_the_way("(not (A and B) or C) or (not A and D)", "FFTF", "TFTF", 0)
    == [rule_of("B"), rule_of("C")]

  // Neither path brings anything to the join, so she may open either.
  expect in_the_way("(A and B) or (not A and C)", "FFF", "TFF", 0) == [rule_of("B"), rule_of("C")]
}

fn pairs_for(rule: Rule, condition: Condition) -> List<Pair> {
  all_cases(rule.condition_count()).map(case => Pair.flipping(case, condition))
}

// The valid pairs that she can get to from a miss by flipping red switches, with no flip to spare.
fn repairs(miss: Pair, red: [Condition], valid: [Pair]) -> List<Pair> {
  options = valid
    .map(pair => (pair, Pair { first: miss.first, second: pair.first }.differences()))
    .filter(((_, flips)) => flips.all(flip => red.has(flip)))

  options
    .filter(((_, flips)) => {
      not options.any(((_, fewer)) => fewer.size < flips.size and fewer.all(it => flips.has(it)))
    })
    .map(((pair, _)) => pair)
}

// A repeated condition needs only one of its paths, so some of its masks may be left out.
test "a mask is in her way if no valid pair has it, or if it's the only one to lift" (
  seed: Int,
  style: Style,
  nesting: Nesting?,
) {
  set_time_limit(2m)
  var rng = random.new(seed)
  rule = write_rule(edit rng, style, nesting).rule
  for (miss, condition) in misses_in(edit rng, rule) {
    (held, found) = (masks(rule, miss, condition), masks_in_the_way(rule, miss, condition))
    expect found == held.filter(mask => found.has(mask)) and found.is_empty() == held.is_empty()
    if not rule.repeats(condition) {
      expect found == held
      continue
    }

    valid = pairs_for(rule, condition).filter(it => is_valid(rule, it))
    if valid.is_empty() { continue }
    for mask in held {
      ways = repairs(miss, causes(mask.other, miss.first), valid)
      if not ways.is_empty() or valid.all(it => not mask.blocks(it)) { expect found.has(mask) }
    }
  }
}

test "no mask is named that she has to keep, or has no need to lift" (
  seed: Int,
  count: writer.RuleSize,
  nesting: Nesting?,
) {
  set_time_limit(2m)
  var rng = random.new(seed)
  written = write_rule(edit rng, Style { count, has_repeat: true }, nesting)
  for condition in written.isolable() {
    pairs = pairs_for(written.rule, condition)
    valid = pairs.filter(pair => is_valid(written.rule, pair))
    for miss in pairs.filter(pair => not valid.has(pair)) {
      found = masks_in_the_way(written.rule, miss, condition)
      expect found.all(mask => valid.any(pair => not mask.blocks(pair)))

      // There are none if the condition cancels itself out once its masks are lifted.
      ways = repairs(miss, found.flat_map(mask => causes(mask.other, miss.first)), valid)
      expect ways.is_empty() or found.all(mask => ways.any(pair => not mask.blocks(pair)))
    }
  }
}
