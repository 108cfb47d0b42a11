import ./helpers { case_of, pair_of, rule_of }

fn maskers(rule: Str, first: Str, second: Str, condition: Condition) -> List<Rule> {
  masks(rule_of(rule), pair_of(first, second), condition).map(mask => mask.other)
}

test "a true input masks at an or, and a false one at an and" {
  expect maskers("A and (B or C)", "TFT", "TTT", 1) == [rule_of("C")]
  expect maskers("A and (B or C)", "FFF", "FTF", 1) == [rule_of("A")]
  expect maskers("A and (B or C)", "FFF", "TFF", 0) == [rule_of("B or C")]
  expect maskers("A and not B", "FT", "TT", 0) == [rule_of("not B")]
}

test "every mask is found, the innermost first" {
  found = masks(rule_of("A and not (B or C)"), pair_of("FFT", "FTT"), 1)
  expect found.map(mask => mask.other) == [rule_of("C"), rule_of("A")]
  expect found[0].gate_place == [1, 0] and found[0].other_place == [1, 0, 1]
  expect found[1].gate_place.is_empty() and found[1].other_place == [0]
  expect found.map(mask => mask.is_negated) == [true, false]
}

test "a condition that appears twice can cancel itself out, with nothing masking it" {
  expect maskers("(A and B) or (not A and C)", "FTT", "TTT", 0).is_empty()
  expect maskers("(A and B) or (not A and C)", "FFF", "TFF", 0) == [rule_of("B"), rule_of("C")]
}

test "a repeated condition isn't masked if one of its paths is open" {
  expect maskers("(A and B) or (not A and C)", "FTF", "TTF", 0).is_empty()
}

expect causes(rule_of("A or B"), case_of("TF")) == [0]
expect causes(rule_of("A or B"), case_of("FF")) == [0, 1]
expect causes(rule_of("not (A and not B)"), case_of("TT")) == [1]
