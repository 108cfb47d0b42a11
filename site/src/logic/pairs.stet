// When a pair of cases counts, and which conditions have such a pair.
import ./cases { Case, Condition, ConditionCount, all_cases, conditions, max_conditions }
import ./rule { Rule, is_true }

pub data Pair { first: Case = Case {}, second: Case = Case {} }

pub type Verdict = identical_cases | several_differ | same_outcome(Condition) | counts(Condition)

// The brief's rule: this condition differs, no other does, and the outcome changes.
pub spec fn isolates(rule: Rule, pair: Pair, condition: Condition) -> Bool {
  differs_only_in(pair, condition) and is_true(rule, pair.first) != is_true(rule, pair.second)
}

// Only this condition differs, and yet the outcome stays the same.
pub spec fn misses(rule: Rule, pair: Pair, condition: Condition) -> Bool {
  differs_only_in(pair, condition) and is_true(rule, pair.first) == is_true(rule, pair.second)
}

pub spec fn differs_only_in(pair: Pair, condition: Condition) -> Bool {
  every other: Condition {
    (pair.first.is_on(other) != pair.second.is_on(other)) == (other == condition)
  }
}

pub fn Pair.flipping(first: Case, condition: Condition) -> Pair {
  Pair { first, second: first.flipped(condition) }
}

pub fn Pair.differs_in(self, condition: Condition) -> Bool {
  @first.is_on(condition) != @second.is_on(condition)
}

pub fn Pair.differences(self) -> List<Condition> {
  conditions(max_conditions).filter(condition => @differs_in(condition))
}

pub fn Pair.fits(self, count: ConditionCount) -> Bool { @first.fits(count) and @second.fits(count) }

pub fn Pair.has(self, case: Case) -> Bool { case == @first or case == @second }

// Whether the two are the same pair, either way round.
pub fn Pair.has_same_cases(self, other: Pair) -> Bool {
  self == other or (@first == other.second and @second == other.first)
}

pub fn Pair.is_in(self, test_set: [Case]) -> Bool { test_set.has(@first) and test_set.has(@second) }

// The test set, followed by whichever of the two cases it hasn't got.
pub fn Pair.added_to(self, take test_set: List<Case>) -> List<Case> {
  claim every case: Case {
    result.has(case) == ((old test_set).has(case) or case == @first or case == @second)
  }

  claim if (old test_set).all_distinct(case => case) { result.all_distinct(case => case) }

  for case in [@first, @second] {
    if not test_set.has(case) { test_set.push(case) }
  }

  test_set
}

pub fn judge(rule: Rule, pair: Pair) -> Verdict {
  claim every condition: Condition {
    (result == :counts(condition)) == isolates(rule, pair, condition)
  }

  claim every condition: Condition {
    (result == :same_outcome(condition)) == misses(rule, pair, condition)
  }

  claim (result is :identical_cases) == (pair.first == pair.second)

  if pair.first == pair.second { return :identical_cases }
  for condition in 0..max_conditions {
    if pair.second != pair.first.flipped(condition) { continue }
    if rule.outcome(pair.first) == rule.outcome(pair.second) { return :same_outcome(condition) }
    return :counts(condition)
  }

  :several_differ
}

// Nobody loses a point for which of the two cases they wrote first.
pub proof fn order_makes_no_difference(rule: Rule, first: Case, second: Case) {
  spec forward = judge(rule, Pair { first, second })
  spec backward = judge(rule, Pair { first: second, second: first })
  claim if forward is :counts(_) { backward == forward }
}

// Searches the truth table for a pair that shows the condition.
pub fn find_pair(rule: Rule, count: ConditionCount, condition: Condition) -> Pair? {
  claim if result is some(pair) { pair.fits(count) and isolates(rule, pair, condition) }
  claim if result is none {
    every pair: Pair { not (pair.fits(count) and isolates(rule, pair, condition)) }
  }

  find_pair_among(all_cases(count), rule, condition)
}

// Whether these are just the truth table's pairs for the condition, each one way round or the
// other.
pub spec fn are_pairs_for(
  pairs: [Pair],
  rule: Rule,
  count: ConditionCount,
  condition: Condition,
) -> Bool {
  (every pair in pairs { pair.fits(count) and isolates(rule, pair, condition) })
    and every pair: Pair {
      if pair.fits(count) and isolates(rule, pair, condition) {
        pairs.has(pair) or pairs.has(Pair { first: pair.second, second: pair.first })
      }
    }
}

pub fn valid_pairs(rule: Rule, count: ConditionCount, condition: Condition) -> List<Pair> {
  proved require condition < count

  claim are_pairs_for(result, rule, count, condition)

  var found = List<Pair>()
  table = all_cases(count)
  for at, case in table {
    invariant every pair in found { pair.fits(count) and isolates(rule, pair, condition) }
    invariant every first in table[..at] {
      if not first.is_on(condition) and isolates(rule, Pair.flipping(first, condition), condition) {
        found.has(Pair.flipping(first, condition))
      }
    }

    pair = Pair.flipping(case, condition)
    if not case.is_on(condition) and judge(rule, pair) == :counts(condition) { found.push(pair) }
  }

  prove every pair: Pair {
    if pair.fits(count) and isolates(rule, pair, condition) {
      found.has(pair) or found.has(Pair { first: pair.second, second: pair.first })
    }
  } by {
    has_one_partner(pair.first, condition)
    has_one_partner(pair.second, condition)
    prove table.get(pair.first.switches) == pair.first
    prove table.get(pair.second.switches) == pair.second
  }

  found
}

// Searches a test set for a pair that shows the condition.
pub fn find_pair_among(test_set: [Case], rule: Rule, condition: Condition) -> Pair? {
  claim if result is some(pair) {
    test_set.has(pair.first) and test_set.has(pair.second) and isolates(rule, pair, condition)
  }

  claim if result is none {
    every first in test_set {
      every second in test_set { not isolates(rule, Pair { first, second }, condition) }
    }
  }

  for case in test_set {
    pair = Pair.flipping(case, condition)
    proof has_one_partner(case, condition)
    if test_set.has(pair.second) and judge(rule, pair) == :counts(condition) { return pair }
  }

  none
}

pub proof fn has_one_partner(first: Case, condition: Condition) {
  claim every second: Case {
    differs_only_in(Pair { first, second }, condition) == (second == first.flipped(condition))
  }
}
