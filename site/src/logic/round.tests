import ./helpers { case_of, pair_of, rule_of }

test "a round is finished by one pair for each condition, which can share cases" {
  var round = Round(rule_of("A and (B or C)"), [])
  expect round.submit(pair_of("TFF", "TTF")) == :counts(1)
  expect round.first_open() == 0
  expect round.submit(pair_of("FTF", "TTF")) == :counts(0)
  expect round.points() == 2 and not round.is_finished()
  expect round.submit(pair_of("TFT", "TFF")) == :counts(2)
  expect round.points() == 3 and round.is_finished()
  expect round.test_set() == ["TFF", "TTF", "FTF", "TFT"].map(text => case_of(text))
}

test "showing a condition again earns nothing more" {
  var round = Round(rule_of("A and (B or C)"), [])
  _ = round.submit(pair_of("FTF", "TTF"))
  expect round.submit(pair_of("FTT", "TTT")) == :counts(0)
  expect round.points() == 1 and round.standing(0) == :answered(pair_of("FTF", "TTF"))
}

test "a condition with no pair isn't asked about" {
  round = Round(rule_of("A or (A and B) or C"), [])
  expect [0, 1, 2].map(condition => round.standing(condition)) == [:open, :impossible, :open]
}

test "nor is one that the inherited set already shows" {
  round = Round(rule_of("A and B"), [case_of("TT"), case_of("FT"), case_of("FF")])
  expect round.standing(0) == :inherited(pair_of("TT", "FT"))
  expect round.questions == [Question { condition: 1 }]
}

test "a round covers each of its rule's conditions" {
  expect Round(rule_of("not A"), []).count == 1
  expect Round(rule_of("(A or G) and B and C and D and E and A"), []).count == 6
}
