// Finds the lean sets by trying every set. It's a check on the page's own search, so it mustn't
// call that.
import ./cases { Case, all_cases, conditions }
import ./round { Round }
import ./rule { Rule }

// A set is complete when it holds a valid pair for every condition that has one.
pub fn is_complete(test_set: [Case], rule: Rule) -> Bool {
  table = all_cases(rule.condition_count())
  conditions(rule.condition_count()).all(condition => {
    starts = table.filter(it => rule.outcome(it) != rule.outcome(it.flipped(condition)))
    starts.is_empty() or starts.any(it => test_set.has(it) and test_set.has(it.flipped(condition)))
  })
}

// Every way to add `more` of the `others` to a set.
fn extensions(start: List<Case>, others: [Case], more: Int) -> List<List<Case>> {
  if more == 0 { return [start] }
  var found = List<List<Case>>()
  for at, case in others {
    found.append(extensions(start + [case], others[at + 1..], more - 1))
  }

  found
}

// Tries every set of each size in turn.
pub fn lean_sets(round: Round) -> List<List<Case>> {
  others = all_cases(round.count).filter(case => not round.inherited.has(case))
  for more in 0..=others.size {
    found = extensions(round.inherited, others, more).filter(it => is_complete(it, round.rule))
    if not found.is_empty() { return found }
  }

  panic("the whole truth table is complete")
}
