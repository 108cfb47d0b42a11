import ./helpers { case_of, pair_of, rule_of }

test "a round is finished by one pair for each condition, which can share cases" {
  var round = Round(rule_of("A and (B or C)"), [])
  expect round.submit(pair_of("TFF", "TTF")) == :counts(1)
  expect round.first_open() == 0
  expect round.submit(pair_of("FTF", "TTF")) == :counts(0)
  expect round.points() == 2 and not round.is_finished()
  expect round.submit(pair_of("TFT", "TFF")) == :counts(2)
  expect round.points() == 3 and round.is_finished()
  expect round.test_set() == ["TFF", "TTF", "FTF", "TFT"].map(text => case_of(text))
}

test "showing a condition again earns nothing more" {
  var round = Round(rule_of("A and (B or C)"), [])
  _ = round.submit(pair_of("FTF", "TTF"))
  expect round.submit(pair_of("FTT", "TTT")) == :counts(0)
  expect round.points() == 1 and round.standing(0) == :answered(pair_of("FTF", "TTF"))
}

test "a condition with no pair isn't asked about" {
  round = Round(rule_of("A or (A and B) or C"), [])
  expect [0, 1, 2].map(condition => round.standing(condition)) == [:open, :impossible, :open]
}

test "nor is one that the inherited set already shows" {
  round = Round(rule_of("A and B"), [case_of("TT"), case_of("FT"), case_of("FF")])
  expect round.standing(0) == :inherited(pair_of("TT", "FT"))
  expect round.questions == [Question { condition: 1 }]
}

test "a round covers each of its rule's conditions" {
  expect Round(rule_of("not A"), []).count == 1
  expect Round(rule_of("(A or G) and B and C and D and E and A"), []).count == 6
}

// Each of these is a valid pair, so it's answered or else added.
fn round_after(rule: Str, inherited: List<Text>, pairs: [(Str, Str)]) -> Round {
  var round = Round(rule_of(rule), inherited.map(text => case_of(text)))
  for (first, second) in pairs {
    round.add(pair_of(first, second))
    expect round.submit(pair_of(first, second)) is :counts(_)
  }

  round
}

// Row 2, TTF, is in B's only pair as well as in A's old one.
test "using only one pair leaves a row that another condition needs" {
  pairs = [("FTF", "TTF"), ("TFF", "TTF"), ("TFF", "TFT"), ("FTT", "TTT")]
  var round = round_after("A and (B or C)", [], pairs)
  expect round.use_only(pair_of("FTT", "TTT")) == [1]
  expect round.rows.numbers.values() == [2, 3, 4, 5, 6]
}

// Rows 1 and 2 are the colleague's pair for A. Her own old pair is rows 5 and 6, and C needs 5.
test "using only one pair leaves a colleague's rows" {
  pairs = [("TFF", "TTF"), ("TFF", "TFT"), ("FFT", "TFT"), ("FTF", "TTF")]
  var round = round_after("A and (B or C)", ["FTT", "TTT"], pairs)
  expect round.use_only(pair_of("FTF", "TTF")) == [6]
  expect round.rows.numbers.values() == [1, 2, 3, 4, 5, 7]
}

// Rows 1, 2, 7 and 8 are marked A. One of B's two pairs has row 2, and the other has row 8.
test "of two marked rows that can't both go, the upper one does" {
  pairs = [
    ("FTFF", "TTFF"), ("TFFF", "TTFF"), ("FFFT", "FFTT"), ("FFTF", "FFTT"), ("FTFT", "TTFT"),
    ("TFFT", "TTFT"), ("FTTF", "TTTF"),
  ]

  var round = round_after("(A and B) or (C and D)", [], pairs)
  expect round.use_only(pair_of("FTTF", "TTTF")) == [1, 2, 7]
  expect round.rows.numbers.values() == [3, 4, 5, 6, 8, 9, 10, 11]
}
