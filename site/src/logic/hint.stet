// Hints, which say what the rest of a rule has to be for a condition to get through.
import ./cases { Condition, ConditionCount, conditions, letter }
import ./masking { meetings }
import ./pairs { Pair, differs_only_in, find_pair, isolates }
import ./rule { Rule, is_true, times_written }

type Need { part: Rule, value: Bool }

pub fn hint(rule: Rule, count: ConditionCount, condition: Condition) -> Text {
  holds = needs(rule, count, condition).map(need => "“{need.part}” {need.value}")
  "In both cases, keep {holds.join(", and ")}. Let only {letter(condition)} differ."
}

fn needs(rule: Rule, count: ConditionCount, condition: Condition) -> List<Need> {
  // For a condition that's written once, a pair counts if it follows the hint.
  claim every pair: Pair {
    if times_written(rule, condition) == 1 and differs_only_in(pair, condition) {
      isolates(rule, pair, condition)
        or any need in result { is_true(need.part, pair.first) != need.value }
    }
  }

  if not rule.repeats(condition) {
    return meetings(rule, condition).map(it => Need { part: it.other, value: not it.gate.deciding })
  }

  // Opening both of a repeated condition's paths may make it cancel out, so this spells out a pair.
  pair = find_pair(rule, count, condition) else panic("a condition that's asked about has a pair")
  others = conditions(count).filter(other => other != condition)
  others.map(other => Need { part: :input(other), value: pair.first.is_on(other) })
}
