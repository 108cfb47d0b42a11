// What it means for a test set to show a condition, and to be complete. These hold of any rule and
// any set, and are only for claims and proofs.
import ./cases { Case, Condition, ConditionCount }
import ./pairs { Pair, isolates }
import ./rule { Rule, only_its_conditions_matter, times_written }

// Whether the first `count` conditions include all of the rule's, and stop at its last.
pub spec fn covers(count: ConditionCount, rule: Rule) -> Bool {
  (count == 1 or times_written(rule, count - 1) > 0)
    and every condition: Condition { times_written(rule, condition) == 0 or condition < count }
}

// Whether the first `count` switches can be set to a valid pair for the condition.
pub spec fn has_pair(rule: Rule, count: ConditionCount, condition: Condition) -> Bool {
  any pair: Pair { pair.fits(count) and isolates(rule, pair, condition) }
}

// Whether any two cases at all show the condition, however many switches they take.
pub spec fn can_be_shown(rule: Rule, condition: Condition) -> Bool {
  any pair: Pair { isolates(rule, pair, condition) }
}

// A pair still counts with the switches that the rule doesn't have turned off.
pub proof fn truth_table_is_enough(rule: Rule, count: ConditionCount, condition: Condition) {
  require every other: Condition { times_written(rule, other) == 0 or other < count }

  claim can_be_shown(rule, condition) == (condition < count and has_pair(rule, count, condition))

  prove every pair: Pair {
    if isolates(rule, pair, condition) { condition < count and has_pair(rule, count, condition) }
  } by {
    spec small = Pair { first: cut_to(pair.first, count), second: cut_to(pair.second, count) }
    only_its_conditions_matter(rule, pair.first, small.first)
    only_its_conditions_matter(rule, pair.second, small.second)
    if condition >= count { only_its_conditions_matter(rule, pair.first, pair.second) }
    prove small.fits(count) and isolates(rule, small, condition)
  }
}

spec fn cut_to(case: Case, count: ConditionCount) -> Case {
  claim result.fits(count)
  claim every condition: Condition {
    result.is_on(condition) == (condition < count and case.is_on(condition))
  }

  Case { switches: case.switches % (1 << count) }
}

// Whether the set holds a valid pair for the condition.
pub spec fn shows(test_set: [Case], rule: Rule, condition: Condition) -> Bool {
  any first in test_set {
    any second in test_set { isolates(rule, Pair { first, second }, condition) }
  }
}

pub proof fn one_pair_shows(test_set: [Case], rule: Rule, pair: Pair, condition: Condition) {
  require pair.is_in(test_set), isolates(rule, pair, condition)

  claim shows(test_set, rule, condition)
}

pub proof fn more_cases_show_as_much(part: [Case], whole: [Case], rule: Rule) {
  require every case in part { whole.has(case) }

  claim every condition: Condition {
    if shows(part, rule, condition) { shows(whole, rule, condition) }
  }
}

// A set is complete when it holds a valid pair for every condition that has one.
pub spec fn is_complete(test_set: [Case], rule: Rule) -> Bool {
  every condition: Condition {
    not can_be_shown(rule, condition) or shows(test_set, rule, condition)
  }
}
