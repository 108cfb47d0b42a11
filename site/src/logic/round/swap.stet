// “Use only this pair”, which drops a condition's other rows in one move.
part of round

// A pair's *rivals* are the rows that it could take the place of. The round is finished, the pair
// is valid and in the set, and a rival is any other row that's marked with its condition.
pub spec fn Round.is_rival(self, case: Case, pair: Pair) -> Bool {
  @has_every_answer()
    and @rows.numbers.has(pair.first)
    and @rows.numbers.has(pair.second)
    and @rows.numbers.has(case)
    and case != pair.first
    and case != pair.second
    and any condition in 0..@count {
      isolates(@rule, pair, condition) and any second in @rows.numbers.keys() {
        isolates(@rule, Pair { first: case, second }, condition)
      }
    }
}

// The cases that she could swap out for this pair, in the order of their rows.
pub fn Round.rivals_of(self, pair: Pair) -> List<Case> {
  claim every case: Case { result.has(case) == @is_rival(case, pair) }

  :counts(condition) = judge(@rule, pair) else return []
  test_set = @test_set()
  if not @is_finished() or not pair.is_in(test_set) { return [] }
  prove every other: Condition { isolates(@rule, pair, other) == (other == condition) }
  prove not @is_open(condition)
  var rivals = List<Case>()
  for at, case in test_set {
    invariant every other: Case {
      rivals.has(other) == (test_set[..at].has(other) and @is_rival(other, pair))
    }

    if not pair.has(case) and @shown_by(case).has(condition) { rivals.push(case) }
  }

  rivals
}

// Drops each of the pair's rivals that can go, and returns the numbers of the rows that went.
pub fn Round.use_only(edit self, pair: Pair) -> List<Int> {
  claim @questions == old @questions

  // Only a rival goes, so her pair stays, and so does each row that isn't marked with its
  // condition.
  claim every case: Case {
    (old self).is_rival(case, pair) or @rows.numbers.has(case) == (old @rows).numbers.has(case)
  }

  // A rival stays only if the set wouldn't do without it.
  claim every case: Case {
    if @covers_rule and (old self).is_rival(case, pair) and @rows.numbers.has(case) {
      not @accepts(@rows_without(case))
    }
  }

  // If any rival can be spared, a row goes.
  claim if @covers_rule and any case: Case {
    (old self).is_rival(case, pair) and (old self).can_spare(case)
  } {
    any case: Case {
      (old @rows).numbers.has(case) and not @rows.numbers.has(case)
    }
  }

  // Just the rows that went are named.
  claim every number: Int {
    result.has(number) == any case: Case {
      (old @rows).numbers.get(case) == number and not @rows.numbers.has(case)
    }
  }

  // It isn't help, and the rule counts as lean as it would after any drop.
  claim (@advice is :unasked) == (old @advice is :unasked)
  claim if (old self).fits_bench() and not result.is_empty() { @is_counted_rightly(old self) }

  // They're listed first, since a row loses its mark when its partner goes.
  (before, rivals) = (copy self, @rivals_of(pair))
  for at, rival in rivals {
    invariant every case: Case {
      if @rows.numbers.has(case) {
        before.rows.numbers.has(case)
      } else {
        rivals.has(case) or not before.rows.numbers.has(case)
      }
    }

    invariant every case in rivals[..at] {
      if @covers_rule and @rows.numbers.has(case) { not @accepts(@rows_without(case)) }
    }

    invariant if before.fits_bench() { identical(self, before) or @is_counted_rightly(before) }

    spec earlier = self
    @drop(rival)

    // A row that had to stay can't be freed by a later drop, so one press is enough.
    prove every case: Case {
      if @accepts(@rows_without(case)) { earlier.accepts(earlier.rows_without(case)) }
    } by {
      needed_case_stays_needed(earlier, self, case)
    }
  }

  // If no row went, any that could be spared still can.
  prove every case: Case {
    if before.accepts(before.rows_without(case)) and every other: Case {
      @rows.numbers.has(other) or not before.rows.numbers.has(other)
    } {
      @accepts(@rows_without(case))
    }
  } by {
    needed_case_stays_needed(self, before, case)
  }

  before.rows.missing_from(@rows)
}

proof fn needed_case_stays_needed(earlier: Round, later: Round, case: Case) {
  require later.rule == earlier.rule, later.inherited == earlier.inherited
  require every other: Case {
    earlier.rows.numbers.has(other) or not later.rows.numbers.has(other)
  }

  claim if later.accepts(later.rows_without(case)) { earlier.accepts(earlier.rows_without(case)) }

  more_cases_show_as_much(later.rows_without(case), earlier.rows_without(case), earlier.rule)
}
