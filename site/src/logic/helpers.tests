// Lets tests write rules and cases as text.
import ./cases { Case }
import ./pairs { Pair }
import ./rule { Rule }

// Reads a rule such as "A and not (B or C)".
pub fn rule_of(text: Str) -> Rule { Rule.read(text) else panic("that isn't a rule") }

// Reads a case such as "TFT", in which A and C are true.
pub fn case_of(text: Str) -> Case {
  var case = Case {}
  for condition, value in text.bytes {
    if value == 'T' { case = case.flipped(condition) }
  }

  case
}

pub fn pair_of(first: Str, second: Str) -> Pair {
  Pair { first: case_of(first), second: case_of(second) }
}
