// Finds where another condition masks the one that's being tested.
import ./cases { Case, Condition }
import ./pairs { Pair, differs_only_in, isolates, misses }
import ./rule {
  Gate, Place, Rule, is_true, one_input_decides, only_its_conditions_matter, times_written,
}

// On its way to the outcome, a condition meets other parts of the rule at gates. `tested` is the
// gate's input that has the condition in it, and `other` is one that hasn't.
pub data Meeting {
  gate: Gate,
  is_negated: Bool,
  tested: Rule,
  other: Rule,
  gate_place: Place,
  other_place: Place,
}

// Whether the other input settles the gate in both cases, so that no change can get through.
spec fn holds_gate(meeting: Meeting, pair: Pair) -> Bool {
  match meeting.gate {
    :all_of => not is_true(meeting.other, pair.first) and not is_true(meeting.other, pair.second)
    :any_of => is_true(meeting.other, pair.first) and is_true(meeting.other, pair.second)
  }
}

pub fn Meeting.blocks(self, pair: Pair) -> Bool {
  claim result == holds_gate(self, pair)

  stays_at(@gate.deciding, @other, pair)
}

// Everywhere that the condition could be masked, from the inside out.
pub fn meetings(rule: Rule, condition: Condition) -> List<Meeting> {
  // A condition that's written once misses if any of these holds its gate, and only then.
  claim every pair: Pair {
    if differs_only_in(pair, condition) and times_written(rule, condition) == 1 {
      is_held(result, pair) == misses(rule, pair, condition)
    }
  }

  meetings_within(rule, condition, [], false)
}

// Every mask in a miss, from the inside out. Which of them are blamed is up to blame.stet.
pub fn masks(rule: Rule, pair: Pair, condition: Condition) -> List<Meeting> {
  // A pair that counts is never said to be masked.
  claim if isolates(rule, pair, condition) { result.is_empty() }

  // A miss always has a mask, unless the condition is repeated and may have cancelled itself out.
  claim if misses(rule, pair, condition) and times_written(rule, condition) == 1 {
    not result.is_empty()
  }

  // A mask really holds its gate, and a condition is never said to mask itself.
  claim every mask in result { holds_gate(mask, pair) and is_about(mask, condition) }

  // A repeated condition may be blocked on one path, and still get through on the other.
  if rule.outcome(pair.first) != rule.outcome(pair.second) { return [] }
  meetings(rule, condition).filter(meeting => meeting.blocks(pair))
}

// A condition that's written once can't be shown while any of its masks keeps its value.
pub proof fn mask_must_be_lifted(
  rule: Rule,
  miss: Pair,
  condition: Condition,
  mask: Meeting,
  valid: Pair,
) {
  require times_written(rule, condition) == 1, masks(rule, miss, condition).has(mask)
  require isolates(rule, valid, condition)

  claim is_true(mask.other, valid.first) != is_true(mask.other, miss.first)

  prove not holds_gate(mask, valid)

  only_its_conditions_matter(mask.other, valid.first, valid.second)
}

// Whether the change cancels itself out where its paths join. That gate is settled in both cases,
// though no one input holds it.
pub fn cancels_out(rule: Rule, pair: Pair) -> Bool {
  // It takes two paths.
  claim every condition: Condition {
    if result and differs_only_in(pair, condition) { times_written(rule, condition) > 1 }
  }

  match rule {
    :input(_) => false
    :negation(inner) => cancels_out(inner, pair)
    :group(gate, inputs) => {
      prove every condition: Condition {
        if differs_only_in(pair, condition)
            and times_written(rule, condition) <= 1
            and stays_at(gate.deciding, rule, pair) {
          any input in inputs { stays_at(gate.deciding, input, pair) }
        }
      } by {
        one_path_cannot_cancel(gate, inputs, pair, condition)
      }

      has_holder = inputs.any(input => stays_at(gate.deciding, input, pair))
      (stays_at(gate.deciding, rule, pair) and not has_holder)
        or inputs.any(input => cancels_out(input, pair))
    }
  }
}

proof fn one_path_cannot_cancel(gate: Gate, parts: List<Rule>, pair: Pair, condition: Condition) {
  require differs_only_in(pair, condition), times_written(:group(gate, parts), condition) <= 1
  require is_true(:group(gate, parts), pair.first) == gate.deciding
  require is_true(:group(gate, parts), pair.second) == gate.deciding

  claim any part in parts {
    is_true(part, pair.first) == gate.deciding and is_true(part, pair.second) == gate.deciding
  }

  prove every part in parts {
    if times_written(part, condition) == 0 {
      is_true(part, pair.first) == is_true(part, pair.second)
    }
  } by {
    only_its_conditions_matter(part, pair.first, pair.second)
  }

  if parts.find_where(part => times_written(part, condition) > 0) is some(at) {
    prove every i, part in parts { i == at or times_written(part, condition) == 0 }
  }
}

// Whether a part of a rule has this value in both cases.
pub fn stays_at(value: Bool, part: Rule, pair: Pair) -> Bool {
  part.outcome(pair.first) == value and part.outcome(pair.second) == value
}

spec fn is_about(meeting: Meeting, condition: Condition) -> Bool {
  times_written(meeting.tested, condition) > 0 and times_written(meeting.other, condition) == 0
}

fn meetings_within(
  rule: Rule,
  condition: Condition,
  place: [Int],
  is_negated: Bool,
) -> List<Meeting> {
  claim every meeting in result { is_about(meeting, condition) }
  claim times_written(rule, condition) > 0 or result.is_empty()
  claim every pair: Pair {
    if differs_only_in(pair, condition) and times_written(rule, condition) == 1 {
      is_held(result, pair) == misses(rule, pair, condition)
    }
  }

  if rule is :negation(inner) {
    return meetings_within(inner, condition, place + [0], not is_negated)
  }

  :group(gate, parts) = rule else return []
  tested = parts.first_where(part => part.uses(condition)) else return []

  var found = List<Meeting>()
  for i, part in parts {
    invariant every pair: Pair {
      if differs_only_in(pair, condition) and times_written(rule, condition) == 1 {
        is_held(found, pair) == stops_inside(parts[..i], pair, condition)
      }
    }

    found.append(meetings_within(part, condition, place + [i], false))
  }

  for i, other in parts {
    invariant every pair: Pair {
      if differs_only_in(pair, condition) and times_written(rule, condition) == 1 {
        is_held(found, pair)
          == (stops_inside(parts, pair, condition) or is_settled(gate, parts[..i], pair, condition))
      }
    }

    if other.uses(condition) { continue }
    found.push(Meeting {
      gate,
      is_negated,
      tested,
      other,
      gate_place: place,
      other_place: place + [i],
    })
  }

  prove every pair: Pair {
    if differs_only_in(pair, condition) and times_written(rule, condition) == 1 {
      misses(rule, pair, condition)
        == (stops_inside(parts, pair, condition) or is_settled(gate, parts, pair, condition))
    }
  } by {
    where_a_change_stops(gate, parts, pair, condition)
  }

  found
}

spec fn is_held(found: [Meeting], pair: Pair) -> Bool {
  any meeting in found { holds_gate(meeting, pair) }
}

spec fn stops_inside(parts: [Rule], pair: Pair, condition: Condition) -> Bool {
  any part in parts {
    times_written(part, condition) == 1 and misses(part, pair, condition)
  }
}

spec fn is_settled(gate: Gate, parts: [Rule], pair: Pair, condition: Condition) -> Bool {
  any part in parts {
    times_written(part, condition) == 0
      and is_true(part, pair.first) == gate.deciding
      and is_true(part, pair.second) == gate.deciding
  }
}

// A change gets through a gate unless it never reaches it, or another input settles it.
proof fn where_a_change_stops(gate: Gate, parts: List<Rule>, pair: Pair, condition: Condition) {
  require differs_only_in(pair, condition) and times_written(:group(gate, parts), condition) == 1

  claim misses(:group(gate, parts), pair, condition)
    == (stops_inside(parts, pair, condition) or is_settled(gate, parts, pair, condition))

  if parts.find_where(part => times_written(part, condition) > 0) is some(at) {
    // Just one input has the condition in it, so the others are the same in both cases.
    prove times_written(parts[at], condition) == 1
    prove every i, part in parts { i == at or times_written(part, condition) == 0 }
    prove every i, part in parts {
      if i != at { is_true(part, pair.first) == is_true(part, pair.second) }
    } by {
      only_its_conditions_matter(part, pair.first, pair.second)
    }

    one_input_decides(gate, parts, pair.first)
    one_input_decides(gate, parts, pair.second)
  }
}

// The conditions that give a part of a rule its value in this case. In `A or B` with only A true,
// that's A alone, since it would be no use to flip B.
pub fn causes(part: Rule, case: Case) -> List<Condition> {
  claim every cause in result { times_written(part, cause) > 0 }

  // None is left out, so the part can't change unless one of these does.
  claim fixes_value(result, part, case)

  match part {
    :input(condition) => [condition]
    :negation(inner) => causes(inner, case)
    :group(gate, inputs) => {
      value = part.outcome(case)
      prove every other: Case {
        if is_true(part, other) != value {
          any input in inputs {
            is_true(input, case) == value and is_true(input, other) != value
          }
        }
      } by {
        one_input_decides(gate, inputs, case)
      }

      var found = List<Condition>()
      for at, input in inputs {
        invariant every done in inputs[..at] {
          is_true(done, case) != value or fixes_value(found, done, case)
        }

        if input.outcome(case) == value { found.append(causes(input, case)) }
      }

      found
    }
  }
}

spec fn fixes_value(held: [Condition], part: Rule, case: Case) -> Bool {
  every other: Case {
    is_true(part, other) == is_true(part, case)
      or any condition in held { other.is_on(condition) != case.is_on(condition) }
  }
}
