// Lets tests write rules and cases as text.
import scan
import ./cases { Case }
import ./pairs { Pair }
import ./rule { Gate, Rule }

// Reads a rule such as "A and not (B or C)".
pub fn rule_of(text: Str) -> Rule {
  var input = scan.new(text)
  read_group(edit input)
}

fn read_group(edit input: scan.Scanner) -> Rule {
  var parts: List<Rule> = [read_part(edit input)]
  for gate in Gate.all {
    while input.eat_token(gate.word) { parts.push(read_part(edit input)) }
    if parts.size > 1 { return :group(gate, parts) }
  }

  parts[0]
}

fn read_part(edit input: scan.Scanner) -> Rule {
  if input.eat_token("not") { return :negation(read_part(edit input)) }
  for condition in cases.conditions(cases.max_conditions) {
    if input.eat_token(cases.letter(condition)) { return :input(condition) }
  }

  if not input.eat_token("(") { panic("expected a condition or a bracket") }
  inner = read_group(edit input)
  if not input.eat_token(")") { panic("expected a closing bracket") }
  inner
}

// Reads a case such as "TFT", in which A and C are true.
pub fn case_of(text: Str) -> Case {
  var case = Case {}
  for condition, value in text.bytes {
    if value == 'T' { case = case.flipped(condition) }
  }

  case
}

pub fn pair_of(first: Str, second: Str) -> Pair {
  Pair { first: case_of(first), second: case_of(second) }
}
