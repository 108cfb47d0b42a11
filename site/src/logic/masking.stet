// Finds where another condition masks the one that's being tested.
import ./cases { Case, Condition }
import ./pairs { Pair, isolates }
import ./rule { Gate, Place, Rule }

// On its way to the outcome, a condition meets other parts of the rule at gates. `tested` is the
// gate's input that has the condition in it, and `other` is one that hasn't.
pub data Meeting {
  gate: Gate,
  is_negated: Bool,
  tested: Rule,
  other: Rule,
  gate_place: Place,
  other_place: Place,
}

// Whether the other input settles the gate in both cases, so that no change can get through.
pub fn Meeting.blocks(self, pair: Pair) -> Bool {
  @other.outcome(pair.first) == @gate.deciding and @other.outcome(pair.second) == @gate.deciding
}

// Everywhere that the condition could be masked, from the inside out.
pub fn meetings(rule: Rule, condition: Condition) -> List<Meeting> {
  meetings_within(rule, condition, [], false)
}

// Everywhere that this pair masks the condition. Its change stops at the first, and the later ones
// would stop it too.
pub fn masks(rule: Rule, pair: Pair, condition: Condition) -> List<Meeting> {
  // A pair that counts is never said to be masked.
  claim if isolates(rule, pair, condition) { result.is_empty() }

  // A repeated condition may be blocked on one path, and still get through on the other.
  if rule.outcome(pair.first) != rule.outcome(pair.second) { return [] }
  meetings(rule, condition).filter(meeting => meeting.blocks(pair))
}

fn meetings_within(
  rule: Rule,
  condition: Condition,
  place: [Int],
  is_negated: Bool,
) -> List<Meeting> {
  if rule is :negation(inner) {
    return meetings_within(inner, condition, place + [0], not is_negated)
  }

  :group(gate, parts) = rule else return []
  tested = parts.first_where(part => part.uses(condition)) else return []

  var found = List<Meeting>()
  for i, part in parts {
    found.append(meetings_within(part, condition, place + [i], false))
  }

  for i, other in parts {
    if other.uses(condition) { continue }
    found.push(Meeting {
      gate,
      is_negated,
      tested,
      other,
      gate_place: place,
      other_place: place + [i],
    })
  }

  found
}

// The conditions that give a part of a rule its value in this case. In `A or B` with only A true,
// that's A alone, since it would be no use to flip B.
pub fn causes(part: Rule, case: Case) -> List<Condition> {
  match part {
    :input(condition) => [condition]
    :negation(inner) => causes(inner, case)
    :group(_, inputs) => {
      value = part.outcome(case)
      inputs.flat_map(input => if input.outcome(case) == value { causes(input, case) } else { [] })
    }
  }
}
