// What a review finds about each condition in a colleague's test set.
import ./blame { blame }
import ./cases { Condition, letter }
import ./feedback { listed }
import ./pairs { Pair }
import ./round { Round }

pub fn finding(round: Round, condition: Condition) -> Text {
  match round.standing(condition) {
    :inherited(pair) | :answered(pair) => "Rows {numbers(round, pair)} show it."
    :impossible => "No pair can show it, so it isn’t a gap."
    :open => "It’s a gap. {why_unshown(round, condition)}"
  }
}

fn why_unshown(round: Round, condition: Condition) -> Text {
  name = letter(condition)
  start = round.inherited.first_where(case => round.inherited.has(case.flipped(condition)))
    else return "No two rows differ only in {name}."

  attempt = Pair.flipping(start, condition)
  reason = match blame(round.rule, attempt, condition).stop {
    :mask(_, named) | :switches(named) => "{listed(named)} masked it"
    :cancelled => "it cancelled itself out"
  }

  "Rows {numbers(round, attempt)} differ only in {name}, but {reason}."
}

// As in "2 and 5".
fn numbers(round: Round, pair: Pair) -> Text {
  var found = List<Text>()
  for case, number in round.rows.numbers {
    if case == pair.first or case == pair.second { found.push("{number}") }
  }

  found.join(" and ")
}
