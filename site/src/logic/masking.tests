import random
import ./cases { all_cases, conditions }
import ./helpers { case_of, pair_of, rule_of }
import ./nesting { Nesting }
import ./pairs { judge }
import ./writer { Style, write_rule }

fn maskers(rule: Str, first: Str, second: Str, condition: Condition) -> List<Rule> {
  masks(rule_of(rule), pair_of(first, second), condition).map(mask => mask.other)
}

test "a true input masks at an or, and a false one at an and" {
  expect maskers("A and (B or C)", "TFT", "TTT", 1) == [rule_of("C")]
  expect maskers("A and (B or C)", "FFF", "FTF", 1) == [rule_of("A")]
  expect maskers("A and (B or C)", "FFF", "TFF", 0) == [rule_of("B or C")]
  expect maskers("A and not B", "FT", "TT", 0) == [rule_of("not B")]
}

test "every mask is found, the innermost first" {
  found = masks(rule_of("A and not (B or C)"), pair_of("FFT", "FTT"), 1)
  expect found.map(mask => mask.other) == [rule_of("C"), rule_of("A")]
  expect found[0].gate_place == [1, 0] and found[0].other_place == [1, 0, 1]
  expect found[1].gate_place.is_empty() and found[1].other_place == [0]
  expect found.map(mask => mask.is_negated) == [true, false]
}

test "a condition that appears twice can cancel itself out, with nothing masking it" {
  expect maskers("(A and B) or (not A and C)", "FTT", "TTT", 0).is_empty()
  expect maskers("(A and B) or (not A and C)", "FFF", "TFF", 0) == [rule_of("B"), rule_of("C")]
}

test "a repeated condition isn't masked if one of its paths is open" {
  expect maskers("(A and B) or (not A and C)", "FTF", "TTF", 0).is_empty()
}

test "a mask on one of a repeated condition's paths is found, though the other may be enough" {
  expect maskers("(A and B) or (A and C) or D", "FFTT", "TFTT", 0) == [rule_of("B"), rule_of("D")]
}

test "each input that holds a gate is a mask, from left to right" {
  expect maskers("A or B or C or D", "TFFT", "TTFT", 1) == [rule_of("A"), rule_of("D")]
}

test "a pair is said to be masked just when its outcome stays the same" (seed: Int, style: Style) {
  set_time_limit(2m)
  var rng = random.new(seed)
  draft = write_rule(edit rng, style, none)
  for condition in conditions(draft.count) {
    for case in all_cases(draft.count) {
      pair = Pair.flipping(case, condition)
      is_masked = not masks(draft.rule, pair, condition).is_empty()
      if judge(draft.rule, pair) is :counts(_) {
        expect not is_masked
      } else {
        // A repeated condition may have cancelled itself out instead.
        expect is_masked or draft.rule.repeats(condition)
      }
    }
  }
}

// Every part of a rule, by its place.
fn parts_of(rule: Rule) -> Map<Place, Rule> {
  var parts = Map<Place, Rule>(), waiting: List<(Place, Rule)> = [([], copy rule)]
  while waiting.pop() is some((place, part)) {
    if part is :negation(inner) { waiting.push((place + [0], copy inner)) }
    if part is :group(_, inputs) {
      for i, input in inputs { waiting.push((place + [i], copy input)) }
    }

    parts[place] = part
  }

  parts
}

test "a miss's masks are those that a look at every part of the rule finds" (
  seed: Int,
  style: Style,
  nesting: Nesting?,
) {
  set_time_limit(2m)
  var rng = random.new(seed)
  written = write_rule(edit rng, style, nesting)
  parts = parts_of(written.rule)
  for condition in conditions(written.count) {
    for case in rng.sample(all_cases(written.count), 4) {
      pair = Pair.flipping(case, condition)
      if written.rule.outcome(pair.first) != written.rule.outcome(pair.second) { continue }

      var expected = List<Meeting>()
      for other_place, other in parts {
        if other_place.is_empty() or other.uses(condition) { continue }
        gate_place: Place = other_place[..other_place.size - 1]
        :group(gate, inputs) = parts[gate_place] else continue
        tested = inputs.first_where(input => input.uses(condition)) else continue
        if other.outcome(case) != (gate is :any_of) { continue }
        is_negated =
          not gate_place.is_empty() and parts[gate_place[..gate_place.size - 1]] is :negation(_)
        expected.push(Meeting { gate, is_negated, tested, other, gate_place, other_place })
      }

      found = masks(written.rule, pair, condition)
      expect found.size == expected.size and expected.all(mask => found.has(mask))
      if written.rule.repeats(condition) { continue }
      expect expected.all(mask => mask.gate_place.size <= found[0].gate_place.size)
    }
  }
}

expect causes(rule_of("A or B"), case_of("TF")) == [0]
expect causes(rule_of("A or B"), case_of("FF")) == [0, 1]
expect causes(rule_of("not (A and not B)"), case_of("TT")) == [1]
