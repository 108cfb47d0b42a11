// Which switches would help her to turn a miss into a valid pair.
import ./cases { Case, Condition, all_cases, conditions, max_conditions }
import ./pairs { Pair, isolates, judge, misses }
import ./rule { Rule }

// A set of flips is written as a case, in which the switches to flip are on.
fn flipped(case: Case, flips: Case) -> Case {
  claim every switch: Condition {
    result.is_on(switch) == (case.is_on(switch) != flips.is_on(switch))
  }

  Case { switches: case.switches ^ flips.switches }
}

fn flipped_in_both(pair: Pair, flips: Case) -> Pair {
  Pair { first: flipped(pair.first, flips), second: flipped(pair.second, flips) }
}

fn is_smaller_part(fewer: Case, flips: Case) -> Bool {
  claim result
    == (fewer != flips
      and every switch: Condition { flips.is_on(switch) or not fewer.is_on(switch) })

  fewer != flips and (fewer.switches & ~flips.switches) == 0
}

spec fn mends(rule: Rule, pair: Pair, condition: Condition, flips: Case) -> Bool {
  isolates(rule, flipped_in_both(pair, flips), condition)
}

// These flips make her pair valid, and no smaller part of them would.
spec fn just_mends(rule: Rule, pair: Pair, condition: Condition, flips: Case) -> Bool {
  mends(rule, pair, condition, flips) and every fewer: Case {
    not is_smaller_part(fewer, flips) or not mends(rule, pair, condition, fewer)
  }
}

pub spec fn helps(rule: Rule, pair: Pair, condition: Condition, switch: Condition) -> Bool {
  opaque

  any flips: Case {
    flips.is_on(switch) and just_mends(rule, pair, condition, flips)
  }
}

fn ways_to_mend(rule: Rule, pair: Pair, condition: Condition) -> List<Case> {
  claim every flips: Case { result.has(flips) == mends(rule, pair, condition, flips) }

  all_cases(max_conditions)
    .filter(flips => judge(rule, flipped_in_both(pair, flips)) == :counts(condition))
}

pub fn helping_switches(rule: Rule, pair: Pair, condition: Condition) -> List<Condition> {
  claim every switch: Condition { result.has(switch) == helps(rule, pair, condition, switch) }
  claim every valid: Pair {
    if misses(rule, pair, condition) and isolates(rule, valid, condition) {
      any switch in result { valid.first.is_on(switch) != pair.first.is_on(switch) }
    }
  } by {
    helping_is_the_way(rule, pair, condition, valid)
  }

  ways = ways_to_mend(rule, pair, condition)
  least = ways.filter(flips => not ways.any(fewer => is_smaller_part(fewer, flips)))
  prove every flips: Case { least.has(flips) == just_mends(rule, pair, condition, flips) }
  conditions(max_conditions).filter(switch => least.any(flips => flips.is_on(switch)))
}

// Flips that mend a pair can be left out, one by one, until none is spare.
proof fn some_part_just_mends(rule: Rule, pair: Pair, condition: Condition, flips: Case) {
  require mends(rule, pair, condition, flips)
  decreases flips.switches

  claim any least: Case {
    (least == flips or is_smaller_part(least, flips)) and just_mends(rule, pair, condition, least)
  }

  prove every fewer: Case {
    if is_smaller_part(fewer, flips) and mends(rule, pair, condition, fewer) {
      any least: Case {
        is_smaller_part(least, flips) and just_mends(rule, pair, condition, least)
      }
    }
  } by {
    some_part_just_mends(rule, pair, condition, fewer)
  }
}

// Whether the pair is valid, and only switches that help are set otherwise than in her miss.
pub spec fn is_reached_by_helping(
  rule: Rule,
  miss: Pair,
  condition: Condition,
  valid: Pair,
) -> Bool {
  isolates(rule, valid, condition) and every switch: Condition {
    valid.first.is_on(switch) == miss.first.is_on(switch) or helps(rule, miss, condition, switch)
  }
}

// She can't get from a miss to any valid pair without a switch that helps, and she needs no others.
pub proof fn helping_is_the_way(rule: Rule, miss: Pair, condition: Condition, valid: Pair) {
  require misses(rule, miss, condition), isolates(rule, valid, condition)

  claim any switch: Condition {
    helps(rule, miss, condition, switch) and valid.first.is_on(switch) != miss.first.is_on(switch)
  }

  claim any near: Pair { is_reached_by_helping(rule, miss, condition, near) }

  spec flips = flipped(valid.first, miss.first)
  prove flipped_in_both(miss, flips) == valid
  some_part_just_mends(rule, miss, condition, flips)
  prove not mends(rule, miss, condition, Case {})
  prove every least: Case {
    least == Case {} or any switch: Condition { least.is_on(switch) }
  }

  prove every least: Case {
    if just_mends(rule, miss, condition, least) {
      is_reached_by_helping(rule, miss, condition, flipped_in_both(miss, least))
        and any switch: Condition { least.is_on(switch) }
    }
  }
}
