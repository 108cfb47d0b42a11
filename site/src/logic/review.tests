import ./helpers { case_of, rule_of }

fn finding_on_a(rule: Str, first: Str, second: Str) -> Text {
  finding(Round(rule_of(rule), [case_of(first), case_of(second)]), 0)
}

test "a colleague's failed pair is blamed on what stopped it" {
  start = "It’s a gap. Rows 1 and 2 differ only in A, but"
  expect finding_on_a("(A or B) and C", "FTF", "TTF") == "{start} B masked it."
  expect finding_on_a("((A and B) or (A and C)) and D", "FFTF", "TFTF") == "{start} D masked it."
  expect finding_on_a("(A and B) or (not A and C)", "FTT", "TTT")
    == "{start} it cancelled itself out."
  expect finding_on_a("((A and B) or (not A and C)) and D", "FTTF", "TTTF")
    == "{start} it cancelled itself out."
}
