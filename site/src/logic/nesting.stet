// The shape of a mask, without its conditions, so that it can come back in another rule.
import ./cases { Condition }
import ./masking { Meeting, meetings }
import ./rule { Gate, Rule }

// One input of a gate. It has no `gate` of its own if it's a single condition.
pub data Operand { is_negated: Bool = false, gate: Gate? = none }

// In `(A or B) and not C`, with C masking A, the gate is the `and`, the tested operand is an `or`,
// and the masker is a negated condition.
pub data Nesting { gate: Gate, is_negated: Bool, tested: Operand, masker: Operand }

fn Operand.of_part(part: Rule) -> Operand {
  match part {
    :input(_) => Operand {}
    :negation(inner) => Operand { ..Operand.of_part(inner), is_negated: true }
    :group(gate, _) => Operand { gate }
  }
}

pub fn Nesting.at(meeting: Meeting) -> Nesting {
  Nesting {
    gate: meeting.gate,
    is_negated: meeting.is_negated,
    tested: Operand.of_part(meeting.tested),
    masker: Operand.of_part(meeting.other),
  }
}

// The nestings that a change in the condition has to get through.
pub fn nestings_around(rule: Rule, condition: Condition) -> List<Nesting> {
  meetings(rule, condition).map(meeting => Nesting.at(meeting))
}

pub fn Operand.fewest_inputs(self) -> Int {
  if @gate is none { 1 } else { 2 }
}

pub fn Nesting.fewest_inputs(self) -> Int { @tested.fewest_inputs() + @masker.fewest_inputs() }

fn Operand.description(self) -> Text {
  match (@gate, @is_negated) {
    (none, false) => "a condition"
    (none, true) => "a negated condition"
    (some(gate), false) => "an “{gate.word}”"
    (some(gate), true) => "a negated “{gate.word}”"
  }
}

pub fn Nesting.description(self) -> Text {
  outer = Operand { is_negated: @is_negated, gate: @gate }
  "Inside {outer.description()}, {@masker.description()} masks {@tested.description()}."
}
