// What the page says about a run, and about trimming.
import ./cases { Condition, letter }
import ./exercise { Exercise, Run }
import ./masking { Meeting, causes, masks }
import ./pairs { Pair }
import ./rule { Rule }

pub type Tone = passed | masked | invalid

pub data Feedback { tone: Tone, title: Text, detail: Text }

pub fn explain(rule: Rule, run: Run) -> Feedback {
  (before, after) = (rule.outcome(run.pair.first), rule.outcome(run.pair.second))
  match run.verdict {
    :identical_cases => Feedback {
      tone: :invalid,
      title: "The two cases are the same",
      detail: "A pair needs exactly one condition to differ.",
    }
    :several_differ => {
      finding = if before == after {
        "The outcome stayed {before}."
      } else {
        "The outcome changed, but there’s no telling which of them changed it."
      }

      Feedback {
        tone: :invalid,
        title: "{listed(run.pair.differences())} differ",
        detail: "{finding} A pair needs exactly one condition to differ.",
      }
    }
    :same_outcome(condition) => explain_miss(rule, run.pair, condition)
    :counts(condition) => {
      name = letter(condition)
      credit = if run.was_open { "That’s one point." } else { "{name} already has a pair." }
      Feedback {
        tone: :passed,
        title: "{name} matters by itself",
        detail: "Only {name} differs, and the outcome went from {before} to {after}. {credit}",
      }
    }
  }
}

fn explain_miss(rule: Rule, pair: Pair, condition: Condition) -> Feedback {
  name = letter(condition)
  var detail = "The outcome stayed {rule.outcome(pair.first)}:"
  found = masks(rule, pair, condition)
  [mask, ..] = found else {
    detail.add(
      " {name} is in the rule twice, and as one of its paths went true, the other went false."
    )
    return Feedback { tone: :masked, title: "{name} cancelled itself out", detail }
  }

  value = mask.gate.deciding
  detail.add(" {mask.other.bracketed()} is {value} in both cases, which holds the")
  detail.add(" “{mask.gate.word}” at {value} whatever {name} does.")
  for later in found[1..] { detail.add(" {also_masks(later)}") }

  Feedback {
    tone: :masked,
    title: "{listed(causes(mask.other, pair.first))} masked {name}",
    detail,
  }
}

fn also_masks(mask: Meeting) -> Text {
  "It’s also masked at an “{mask.gate.word}”, where {mask.other.bracketed()} is {mask.gate.deciding}."
}

// Why the row that she last tried to drop is still there.
pub fn refusal(exercise: Exercise) -> Text? {
  number = try exercise.last_drop
  needing = exercise.round.needing(try exercise.round.rows.case_in(number))
  if needing.is_empty() { none } else { "Row {number} is needed for {listed(needing)}." }
}

// As in "A, B and D".
pub fn listed(conditions: [Condition]) -> Text {
  var names = cases.conditions(cases.max_conditions).filter(it => conditions.has(it)).map(letter)
  last = names.pop() else return ""
  if names.is_empty() { last } else { "{names.join(", ")} and {last}" }
}
