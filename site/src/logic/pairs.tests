import ./helpers { case_of, pair_of, rule_of }

test "a pair counts only if one condition differs and the outcome changes" {
  rule = rule_of("A and (B or C)")
  expect judge(rule, pair_of("TFF", "TTF")) == :counts(1)
  expect judge(rule, pair_of("TFT", "TTT")) == :same_outcome(1)
  expect judge(rule, pair_of("FFF", "TTF")) == :several_differ
  expect judge(rule, pair_of("TTF", "TTF")) == :identical_cases
}

test "each of a condition's pairs counts" {
  others = each("TF", "FT", "TT")
  expect judge(rule_of("A and (B or C)"), pair_of("F{others}", "T{others}")) == :counts(0)
}

test "a condition that never matters has no pair" {
  rule = rule_of("A or (A and B)")
  expect find_pair(rule, 2, 0) == pair_of("FF", "TF")
  expect find_pair(rule, 2, 1) is none
}

test "a test set needs both halves of a pair" {
  rule = rule_of("A and B")
  test_set = ["TT", "FT", "FF"].map(text => case_of(text))
  expect find_pair_among(test_set, rule, 0) == pair_of("TT", "FT")
  expect find_pair_among(test_set, rule, 1) is none
  expect find_pair_among([], rule, 0) is none
}

expect pair_of("TFTFFT", "TTTFFF").differences() == [1, 5]
