// Searches for the smallest test set that holds one pair from each of some lists.
import ./cases { Case }
import ./pairs { Pair }

// Of the smallest sets that hold `fixed` and a pair from each of the `choices`, this is one that
// has the most of `present`, which is itself such a set. Sets are tried in an order that doesn't
// depend on `present`, so the answer stays the same as she works toward it.
pub fn smallest_holding(fixed: [Case], choices: [List<Pair>], present: List<Case>) -> List<Case> {
  var best = copy present
  improve(edit best, Set.of(fixed).keys(), choices, present)
  best
}

// Tries each way to complete `chosen`. Adding a case never makes a set better, so it gives up on
// one that's already no better than the best.
fn improve(edit best: List<Case>, chosen: List<Case>, choices: [List<Pair>], present: [Case]) {
  if not is_better(chosen, best, present) { return }
  [pairs, ..] = choices else {
    best = copy chosen
    return
  }

  if pairs.any(pair => pair.is_in(chosen)) {
    improve(edit best, chosen, choices[1..], present)
  } else {
    for pair in pairs {
      improve(edit best, pair.added_to(copy chosen), choices[1..], present)
    }
  }
}

fn is_better(one: [Case], another: [Case], present: [Case]) -> Bool {
  if one.size != another.size { return one.size < another.size }
  one.count(case => not present.has(case)) < another.count(case => not present.has(case))
}
