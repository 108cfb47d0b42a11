// What the page says about a run, and about trimming.
import ./blame { blame }
import ./cases { Case, Condition, ConditionCount, initial, letter }
import ./exercise { Exercise, Run }
import ./masking { Meeting }
import ./pairs { Pair }
import ./round { Round }
import ./rule { Rule }

pub type Tone = passed | masked | invalid

pub data Feedback { tone: Tone, title: Text, detail: Text }

pub fn explain(rule: Rule, run: Run) -> Feedback {
  (before, after) = (rule.outcome(run.pair.first), rule.outcome(run.pair.second))
  match run.verdict {
    :identical_cases => Feedback {
      tone: :invalid,
      title: "The two cases are the same",
      detail: "A pair needs exactly one condition to differ.",
    }
    :several_differ => {
      finding = if before == after {
        "The outcome stayed {before}."
      } else {
        "The outcome changed, but there’s no telling which of them changed it."
      }

      Feedback {
        tone: :invalid,
        title: "{listed(run.pair.differences())} differ",
        detail: "{finding} A pair needs exactly one condition to differ.",
      }
    }
    :same_outcome(condition) => explain_miss(rule, run.pair, condition)
    :counts(condition) => {
      name = letter(condition)
      credit = if run.was_open { "That’s one point." } else { "{name} already has a pair." }
      Feedback {
        tone: :passed,
        title: "{name} matters by itself",
        detail: "Only {name} differs, and the outcome went from {before} to {after}. {credit}",
      }
    }
  }
}

fn explain_miss(rule: Rule, pair: Pair, condition: Condition) -> Feedback {
  (name, found) = (letter(condition), blame(rule, pair, condition))
  var detail = "The outcome stayed {rule.outcome(pair.first)}:"
  match found.stop {
    :mask(mask, _) => {
      value = mask.gate.deciding
      detail.add(" {mask.other.bracketed()} is {value} in both cases, which holds the")
      detail.add(" “{mask.gate.word}” at {value} whatever {name} does.")
      for later in found.masks[1..] { detail.add(" {also_masks(later)}") }
    }
    :switches(named) => {
      settings = joined(named.map(switch => "{letter(switch)} is {pair.first.is_on(switch)}"))
      detail.add(" {settings} in both cases, and as long as that’s so,")
      detail.add(" {name} can’t change the outcome.")
    }
    :cancelled => {
      detail.add(
        " {name} is in the rule twice, and as one of its paths went true, the other went false."
      )
      for mask in found.masks { detail.add(" {also_masks(mask)}") }
      return Feedback { tone: :masked, title: "{name} cancelled itself out", detail }
    }
  }

  Feedback { tone: :masked, title: "{listed(found.stop.named())} masked {name}", detail }
}

fn also_masks(mask: Meeting) -> Text {
  "It’s also masked at an “{mask.gate.word}”, where {mask.other.bracketed()} is {mask.gate.deciding}."
}

// Why the row that she last tried to drop is still there.
pub fn refusal(exercise: Exercise) -> Text? {
  :tried(number) = exercise.last_drop else return none
  needing = exercise.round.needing(try exercise.round.rows.case_in(number))
  if needing.is_empty() { none } else { "Row {number} is needed for {listed(needing)}." }
}

// Which rows went when she chose to use only one pair.
pub fn swap_report(exercise: Exercise) -> Text? {
  :swapped(dropped) = exercise.last_drop else return none
  "Dropped {named_rows(dropped)}."
}

// What would turn her set into a smallest one. Adding comes first, since a row can't go before the
// pair that takes its place is there.
pub fn steps_to_smallest(round: Round) -> List<Text> {
  smallest = round.smallest_set() else return []
  rows = round.rows.numbers
  added = smallest.filter(case => not rows.has(case)).map(case => spelled(case, round.count))
  dropped = rows.keys().filter(case => not smallest.has(case)).map(case => rows[case])

  var steps = List<Text>()
  if not added.is_empty() { steps.push("Add {joined(added)}.") }
  if not dropped.is_empty() { steps.push("Drop {named_rows(dropped)}.") }
  steps
}

// As in "rows 1, 2 and 5".
fn named_rows(numbers: [Int]) -> Text {
  noun = if numbers.size == 1 { "row" } else { "rows" }
  "{noun} {joined(numbers.map(number => "{number}"))}"
}

// As in "TFT".
fn spelled(case: Case, count: ConditionCount) -> Text {
  cases.conditions(count).map(condition => initial(case.is_on(condition))).join("")
}

// As in "A, B and D".
pub fn listed(conditions: [Condition]) -> Text {
  joined(cases.conditions(cases.max_conditions).filter(it => conditions.has(it)).map(letter))
}

fn joined(take names: List<Text>) -> Text {
  last = names.pop() else return ""
  if names.is_empty() { last } else { "{names.join(", ")} and {last}" }
}
