import ./cases { all_cases }
import ./helpers { case_of, rule_of }

test "a rule's outcome agrees with Stet's own and, or and not" {
  for case in all_cases(4) {
    (a, b, c, d) = (case.is_on(0), case.is_on(1), case.is_on(2), case.is_on(3))
    expect rule_of("A and B and C").outcome(case) == (a and b and c)
    expect rule_of("(A or not B) and C").outcome(case) == ((a or not b) and c)
    expect rule_of("not (A and (B or C)) or D").outcome(case) == (not (a and (b or c)) or d)
  }
}

expect all_cases(2) == ["FF", "TF", "FT", "TT"].map(text => case_of(text))
expect all_cases(6).size == 64
expect rule_of("(A and B) or (not A and C)").inputs() == [0, 1, 0, 2]

test "a rule is written as it was read" {
  text = each("A and B and not C", "not (A or (B and C)) or D", "not (A and B)")
  expect rule_of(text).notation() == text
}

test "text that isn't a rule is refused" {
  expect Rule.read(each("", "F", "A and", "(A or B", "A and B or C")) is none
  expect Rule.read("(".repeat(1000)) is none
}
