import random
import ./cases { all_cases, conditions }
import ./helpers { case_of, is_valid, pair_of, rule_of }
import ./nesting { Nesting }
import ./pairs { judge }
import ./writer { RuleSize, Style, write_rule }

fn maskers(rule: Str, first: Str, second: Str, condition: Condition) -> List<Rule> {
  masks(rule_of(rule), pair_of(first, second), condition).map(mask => mask.other)
}

test "a true input masks at an or, and a false one at an and" {
  expect maskers("A and (B or C)", "TFT", "TTT", 1) == [rule_of("C")]
  expect maskers("A and (B or C)", "FFF", "FTF", 1) == [rule_of("A")]
  expect maskers("A and (B or C)", "FFF", "TFF", 0) == [rule_of("B or C")]
  expect maskers("A and not B", "FT", "TT", 0) == [rule_of("not B")]
}

test "every mask is found, the innermost first" {
  found = masks(rule_of("A and not (B or C)"), pair_of("FFT", "FTT"), 1)
  expect found.map(mask => mask.other) == [rule_of("C"), rule_of("A")]
  expect found[0].gate_place == [1, 0] and found[0].other_place == [1, 0, 1]
  expect found[1].gate_place.is_empty() and found[1].other_place == [0]
  expect found.map(mask => mask.is_negated) == [true, false]
}

test "a condition that appears twice can cancel itself out, with nothing masking it" {
  expect maskers("(A and B) or (not A and C)", "FTT", "TTT", 0).is_empty()
  expect maskers("(A and B) or (not A and C)", "FFF", "TFF", 0) == [rule_of("B"), rule_of("C")]
}

test "a repeated condition isn't masked if one of its paths is open" {
  expect maskers("(A and B) or (not A and C)", "FTF", "TTF", 0).is_empty()
}

test "only the masks that keep a repeated condition from the outcome are named" {
  // One path is open, and it's stopped beyond the join, or at it.
  expect maskers("((A and B) or (A and C)) and D", "FFTF", "TFTF", 0) == [rule_of("D")]
  expect maskers("(A and B) or (A and C) or D", "FFTT", "TFTT", 0) == [rule_of("D")]

  // One path holds the join, and then both do.
  expect maskers("(A and B) or not ((A or C) and D)", "FFTF", "TFTF", 0) == [rule_of("D")]
  expect maskers("(A or B) or not (A and C)", "FTF", "TTF", 0) == [rule_of("B"), rule_of("C")]

  // Either of a path's two masks would make it hold the join.
  expect maskers("(not (A and B) or C) or (not A and D)", "FFTF", "TFTF", 0)
    == [rule_of("B"), rule_of("C")]
}

test "each input that holds a gate is a mask, from left to right" {
  expect maskers("A or B or C or D", "TFFT", "TTFT", 1) == [rule_of("A"), rule_of("D")]
}

test "a pair is said to be masked just when its outcome stays the same" (seed: Int, style: Style) {
  set_time_limit(2m)
  var rng = random.new(seed)
  draft = write_rule(edit rng, style, none)
  for condition in conditions(draft.count) {
    for case in all_cases(draft.count) {
      pair = Pair.flipping(case, condition)
      is_masked = not masks(draft.rule, pair, condition).is_empty()
      if judge(draft.rule, pair) is :counts(_) {
        expect not is_masked
      } else {
        // A repeated condition may have cancelled itself out instead.
        expect is_masked or draft.rule.repeats(condition)
      }
    }
  }
}

// Every part of a rule, by its place.
fn parts_of(rule: Rule) -> Map<Place, Rule> {
  var parts = Map<Place, Rule>(), waiting: List<(Place, Rule)> = [([], copy rule)]
  while waiting.pop() is some((place, part)) {
    if part is :negation(inner) { waiting.push((place + [0], copy inner)) }
    if part is :group(_, inputs) {
      for i, input in inputs { waiting.push((place + [i], copy input)) }
    }

    parts[place] = part
  }

  parts
}

test "a miss's masks are those that a look at every part of the rule finds" (
  seed: Int,
  style: Style,
  nesting: Nesting?,
) {
  set_time_limit(2m)
  var rng = random.new(seed)
  written = write_rule(edit rng, style, nesting)
  parts = parts_of(written.rule)
  for condition in conditions(written.count) {
    for case in rng.sample(all_cases(written.count), 4) {
      pair = Pair.flipping(case, condition)
      if written.rule.outcome(pair.first) != written.rule.outcome(pair.second) { continue }

      var expected = List<Meeting>()
      for other_place, other in parts {
        if other_place.is_empty() or other.uses(condition) { continue }
        gate_place: Place = other_place[..other_place.size - 1]
        :group(gate, inputs) = parts[gate_place] else continue
        tested = inputs.first_where(input => input.uses(condition)) else continue
        if other.outcome(case) != (gate is :any_of) { continue }
        is_negated =
          not gate_place.is_empty() and parts[gate_place[..gate_place.size - 1]] is :negation(_)
        expected.push(Meeting { gate, is_negated, tested, other, gate_place, other_place })
      }

      found = masks(written.rule, pair, condition)
      if not written.rule.repeats(condition) {
        expect found.size == expected.size and expected.all(mask => found.has(mask))
        expect expected.all(mask => mask.gate_place.size <= found[0].gate_place.size)
        continue
      }

      // A repeated condition needs only one of its paths. A mask is still named if no valid pair
      // has it, or if it's the only one in the way, and none is named only if there's none at all.
      expect found.size == expected.count(mask => found.has(mask))
      expect found.is_empty() == expected.is_empty()
      valid = pairs_for(written.rule, condition).filter(it => is_valid(written.rule, it))
      if valid.is_empty() { continue }
      for mask in expected {
        ways = repairs(pair, causes(mask.other, case), valid)
        if not ways.is_empty() or valid.all(it => not mask.blocks(it)) { expect found.has(mask) }
      }
    }
  }
}

fn pairs_for(rule: Rule, condition: Condition) -> List<Pair> {
  all_cases(rule.condition_count()).map(case => Pair.flipping(case, condition))
}

// The valid pairs that she can get to from a miss by flipping red switches, with no flip to spare.
fn repairs(miss: Pair, red: [Condition], valid: [Pair]) -> List<Pair> {
  options = valid
    .map(pair => (pair, Pair { first: miss.first, second: pair.first }.differences()))
    .filter(((_, flips)) => flips.all(flip => red.has(flip)))

  options
    .filter(((_, flips)) => {
      not options.any(((_, fewer)) => fewer.size < flips.size and fewer.all(it => flips.has(it)))
    })
    .map(((pair, _)) => pair)
}

test "no mask is named that she has to keep, or has no need to lift" (
  seed: Int,
  count: RuleSize,
  nesting: Nesting?,
) {
  set_time_limit(2m)
  var rng = random.new(seed)
  written = write_rule(edit rng, Style { count, has_repeat: true }, nesting)
  for condition in written.isolable() {
    pairs = pairs_for(written.rule, condition)
    valid = pairs.filter(pair => is_valid(written.rule, pair))
    for miss in pairs.filter(pair => not valid.has(pair)) {
      found = masks(written.rule, miss, condition)
      expect found.all(mask => valid.any(pair => not mask.blocks(pair)))

      // There are none if the condition cancels itself out once its masks are lifted.
      ways = repairs(miss, found.flat_map(mask => causes(mask.other, miss.first)), valid)
      expect ways.is_empty() or found.all(mask => ways.any(pair => not mask.blocks(pair)))
    }
  }
}

expect causes(rule_of("A or B"), case_of("TF")) == [0]
expect causes(rule_of("A or B"), case_of("FF")) == [0, 1]
expect causes(rule_of("not (A and not B)"), case_of("TT")) == [1]
