// Searches for the smallest test set that holds one pair from each of some lists.
import ./cases { Case }
import ./pairs { Pair }

pub spec fn holds(test_set: [Case], fixed: [Case], choices: [List<Pair>]) -> Bool {
  (every case in fixed { test_set.has(case) }) and every pairs in choices {
    any pair in pairs { pair.is_in(test_set) }
  }
}

pub spec fn is_among(case: Case, choices: [List<Pair>]) -> Bool {
  any pairs in choices {
    any pair in pairs { case == pair.first or case == pair.second }
  }
}

// Whether a set is smaller than another, or as small and has fewer cases that aren't `present`.
pub spec fn beats(one: [Case], another: [Case], present: [Case]) -> Bool {
  one.size < another.size
    or (one.size == another.size
      and one.count(case => not present.has(case)) < another.count(case => not present.has(case)))
}

// Of the smallest sets that hold `fixed` and a pair from each of the `choices`, this is one that
// has the most of `present`, which is itself such a set. Sets are tried in an order that doesn't
// depend on `present`, so the answer stays the same as she works toward it.
pub fn smallest_holding(fixed: [Case], choices: [List<Pair>], present: List<Case>) -> List<Case> {
  claim result == present or (holds(result, fixed, choices) and result.all_distinct(case => case))
  claim every case in result {
    present.has(case) or fixed.has(case) or is_among(case, choices)
  }

  claim result.size <= present.size
  claim every other_set: List<Case> {
    if holds(other_set, fixed, choices) { not beats(other_set, result, present) }
  }

  var best = copy present
  improve(edit best, Set.of(fixed).keys(), choices, present)
  best
}

// Tries each way to complete `chosen`. Adding a case never makes a set better, so it gives up on
// one that's already no better than the best.
fn improve(edit best: List<Case>, chosen: List<Case>, choices: [List<Pair>], present: [Case]) {
  proved require chosen.all_distinct(case => case)

  claim not beats(old best, best, present)
  claim best == old best or completes(best, chosen, choices)
  claim every other_set: List<Case> {
    if holds(other_set, chosen, choices) { not beats(other_set, best, present) }
  }

  if not is_better(chosen, best, present) {
    prove every other_set: List<Case> {
      if holds(other_set, chosen, choices) { not beats(other_set, chosen, present) }
    } by {
      adding_never_helps(chosen, other_set, present)
    }

    return
  }

  [pairs, ..] = choices else {
    prove every other_set: List<Case> {
      if holds(other_set, chosen, choices) { not beats(other_set, chosen, present) }
    } by {
      adding_never_helps(chosen, other_set, present)
    }

    best = copy chosen
    return
  }

  if pairs.any(pair => pair.is_in(chosen)) {
    improve(edit best, chosen, choices[1..], present)
  } else {
    for at, pair in pairs {
      invariant not beats(old best, best, present)
      invariant best == old best or completes(best, chosen, choices)
      invariant every other_set: List<Case> {
        every tried in pairs[..at] {
          if holds(other_set, chosen, choices) and tried.is_in(other_set) {
            not beats(other_set, best, present)
          }
        }
      }

      improve(edit best, pair.added_to(copy chosen), choices[1..], present)
    }
  }
}

spec fn completes(test_set: [Case], chosen: [Case], choices: [List<Pair>]) -> Bool {
  holds(test_set, chosen, choices)
    and test_set.all_distinct(case => case)
    and every case in test_set { chosen.has(case) or is_among(case, choices) }
}

proof fn adding_never_helps(part: [Case], whole: [Case], present: [Case]) {
  require part.all_distinct(case => case), every case in part { whole.has(case) }

  claim not beats(whole, part, present)

  pigeonhole(part, case => case, whole)
  pigeonhole(
    part.filter(case => not present.has(case)),
    case => case,
    whole.filter(case => not present.has(case)),
  )
}

fn is_better(one: [Case], another: [Case], present: [Case]) -> Bool {
  claim result == beats(one, another, present)

  if one.size != another.size { return one.size < another.size }
  one.count(case => not present.has(case)) < another.count(case => not present.has(case))
}
