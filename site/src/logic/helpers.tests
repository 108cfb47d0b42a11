// What the tests of the logic share.
import ./cases { Case }
import ./drill { Drill }
import ./pairs { Pair }
import ./rule { Rule }

// Reads a rule such as "A and not (B or C)".
pub fn rule_of(text: Str) -> Rule { Rule.read(text) else panic("that isn't a rule") }

// Reads a case such as "TFT", in which A and C are true.
pub fn case_of(text: Str) -> Case {
  var case = Case {}
  for condition, value in text.bytes {
    if value == 'T' { case = case.flipped(condition) }
  }

  case
}

pub fn pair_of(first: Str, second: Str) -> Pair {
  Pair { first: case_of(first), second: case_of(second) }
}

// Exactly one condition differs, and the outcome changes. It doesn't call `judge`, since the plain
// models that use it are checks on that.
pub fn is_valid(rule: Rule, pair: Pair) -> Bool {
  pair.differences().size == 1 and rule.outcome(pair.first) != rule.outcome(pair.second)
}

// Sets the bench to this pair, and runs it.
pub fn run_on(edit drill: Drill, pair: Pair) {
  drill.exercise.start_from(pair.first)
  for condition in pair.differences() { drill.exercise.flip(condition, :second) }
  drill.run()
}
