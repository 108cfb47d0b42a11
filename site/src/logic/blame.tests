import random { Rng }
import ./cases { all_cases, conditions, letter }
import ./drill { Drill }
import ./exercise { Exercise }
import ./feedback { explain, listed }
import ./helpers { run_on }
import ./nesting { Nesting }
import ./review { finding }
import ./round { Round }
import ./writer { Style, write_rule }

// README.md's words: flipping it in both cases, alone or with others, makes her pair valid, and no
// smaller part of those flips would.
fn switches_that_help(round: Round, miss: Pair, condition: Condition) -> List<Condition> {
  ways = all_cases(round.count)
    .filter(case => round.rule.outcome(case) != round.rule.outcome(case.flipped(condition)))
    .map(case => Pair { first: miss.first, second: case }.differences())

  ways
    .filter(way => not ways.any(fewer => fewer.size < way.size and fewer.all(it => way.has(it))))
    .flat_map(way => way)
}

// Whether, at some gate, one input goes true and another goes false, and no other holds the gate.
fn paths_cancel(rule: Rule, miss: Pair) -> Bool {
  if rule is :negation(inner) { return paths_cancel(inner, miss) }
  :group(gate, inputs) = rule else return false
  wires = inputs.map(input => (input.outcome(miss.first), input.outcome(miss.second)))
  is_held = wires.has((gate is :any_of, gate is :any_of))
  (wires.has((false, true)) and wires.has((true, false)) and not is_held)
    or inputs.any(input => paths_cancel(input, miss))
}

// A miss that's put down to cancelling out has no switches `named`.
data Expected {
  named: List<Condition> = [],
  red: List<Condition> = [],
  masks: List<Meeting> = [],
  nesting: Nesting? = none,
}

fn expected_of(round: Round, miss: Pair, condition: Condition) -> Expected {
  helping = switches_that_help(round, miss, condition)
  has_pair = round.standing(condition) is not :impossible
  var expected = Expected {}
  for mask in masks(round.rule, miss, condition) {
    switches = causes(mask.other, miss.first).filter(it => helping.has(it) or not has_pair)
    if switches.is_empty() { continue }
    if expected.masks.is_empty() {
      expected.named = switches
      expected.nesting = Nesting.at(mask)
    }

    expected.red.extend(switches)
    expected.masks.push(mask)
  }

  if paths_cancel(round.rule, miss) { return Expected { red: expected.red, masks: expected.masks } }
  if expected.masks.is_empty() { Expected { named: helping, red: helping } } else { expected }
}

// Each pair is taken one way round or the other.
fn misses_in(edit rng: Rng, rule: Rule) -> List<(Pair, Condition)> {
  var found = List<(Pair, Condition)>()
  for case in all_cases(rule.condition_count()) {
    for condition in conditions(rule.condition_count()) {
      partner = case.flipped(condition)
      if case.is_on(condition) or rule.outcome(case) != rule.outcome(partner) { continue }
      found.push(
        (Pair.flipping(if rng.chance(0.5) { case } else { partner }, condition), condition)
      )
    }
  }

  found
}

// Checks the verdict, what turns red, the list and a review, for every miss that the rule allows.
fn check_misses(edit rng: Rng, rule: Rule) {
  round = Round(rule, [])
  if round.questions.is_empty() { return }
  var start = Drill(1)
  start.exercise = Exercise(:oil, round)
  for (miss, condition) in misses_in(edit rng, rule) {
    var drill = copy start
    run_on(edit drill, miss)
    run = drill.exercise.current_run() else panic("it has just been run")
    found = run.blame(rule) else panic("it's a miss")

    (expected, name) = (expected_of(round, miss, condition), letter(condition))
    expect (rule.notation(), listed(found.culprits)) == (rule.notation(), listed(expected.red))
    expect found.masks == expected.masks
    (title, reason) = if expected.named.is_empty() {
      ("{name} cancelled itself out", "it cancelled itself out")
    } else {
      ("{listed(expected.named)} masked {name}", "{listed(expected.named)} masked it")
    }

    feedback = explain(rule, run)
    expect feedback.title == title
    for at, mask in expected.masks {
      (part, value) = (mask.other.bracketed(), mask.other.outcome(miss.second))
      is_first = at == 0 and expected.nesting is not none
      expect feedback.detail.contains(
        if is_first { ": {part} is {value} in both cases" } else { "where {part} is {value}." }
      )
    }

    if not round.is_open(condition) { continue }
    expect drill.watch_list.traps.first()?.nesting == expected.nesting
    expect finding(Round(rule, [miss.first, miss.second]), condition).ends_with(", but {reason}.")
  }
}

test "every miss in a rule with a repeat is put down to what README.md says" (seed: Int) {
  set_time_limit(2m)
  var rng = random.new(seed)
  for count in [3, 3, 3, 3, 4, 4, 4, 5] {
    check_misses(edit rng, write_rule(edit rng, Style { count, has_repeat: true }, none).rule)
  }
}

// Gives each input any of the first three letters.
fn relabeled(edit rng: Rng, rule: Rule) -> Rule {
  match rule {
    :input(_) => :input(rng.below(3))
    :negation(inner) => :negation(relabeled(edit rng, inner))
    :group(gate, parts) => :group(gate, parts.map(part => relabeled(edit rng, part)))
  }
}

// The page deals no such rule, but a save can hold one.
test "so is every miss in a rule with any number of repeats" (seed: Int, style: Style) {
  set_time_limit(2m)
  var rng = random.new(seed)
  rule = relabeled(edit rng, write_rule(edit rng, style, none).rule)
  if Set.of(rule.inputs()).size == rule.condition_count() { check_misses(edit rng, rule) }
}

test "with no repeat, every mask is blamed with all of its switches, and the innermost is named" (
  seed: Int,
  count: writer.RuleSize,
  nesting: Nesting?,
) {
  set_time_limit(2m)
  var rng = random.new(seed)
  rule = write_rule(edit rng, Style { count }, nesting).rule
  for (miss, condition) in misses_in(edit rng, rule) {
    held = masks(rule, miss, condition)
    expect blame(rule, miss, condition) == Blame {
      stop: :mask(held[0], causes(held[0].other, miss.first)),
      masks: held,
      culprits: held.flat_map(mask => causes(mask.other, miss.first)),
    }
  }
}
