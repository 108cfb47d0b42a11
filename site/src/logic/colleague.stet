// Makes up someone else's unfinished test set.
import random { Rng }
import ./cases { Case, Condition, all_cases }
import ./pairs { Pair, find_pair_among, judge }
import ./writer { Written }

const gap_count = 2
const names: List<Text> = ["Priya", "Tomás", "Ingrid", "Kwame", "Mei"]

pub fn colleague_in(round_number: Int) -> Text { names[round_number.floor_mod(names.size)] }

// The set has no pair for `left_out`, nor for one other condition. Its author tried those too, and
// was masked, so the gaps can't be found just by looking for a switch that never moves.
pub fn unfinished_set(edit rng: Rng, written: Written, left_out: Condition) -> List<Case> {
  var order = written.isolable()
  gaps = rng.sample(order.filter(condition => condition != left_out), gap_count - 1) + [left_out]

  // The good pairs go in first, since a masked one could leave no room for them.
  order.sort_by(condition => gaps.has(condition))

  var test_set = List<Case>(), fresh_cases = all_cases(written.count)
  for condition in order {
    rng.shuffle(edit fresh_cases)

    // Like any tester, the author builds on the cases so far where that's possible.
    for start in (copy test_set) + (copy fresh_cases) {
      pair = Pair.flipping(start, condition)
      does_count = judge(written.rule, pair) is :counts(_)
      if does_count == gaps.has(condition) { continue }

      larger = pair.added_to(test_set)
      if gaps.all(gap => find_pair_among(larger, written.rule, gap) is none) {
        test_set = larger
        break
      }
    }
  }

  rng.shuffle(edit test_set)
  test_set
}
