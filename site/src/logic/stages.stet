// The course, from the first small rules to endless practice.
import random { Rng }
import ./writer { Style }

pub const rounds_per_stage = 2

pub table Stage | title: Str  | topic: Str {
  idle          | "Idle"      | "and, or"
  taxi          | "Taxi"      | "not"
  climb         | "Climb"     | "deep nesting"
  handover      | "Handover"  | "others’ tests"
  crosswind     | "Crosswind" | "repeats"
  cruise        | "Cruise"    | "endless mix"
}

pub fn Stage.next(self) -> Stage { Stage.all.get(Int(self) + 1) else :cruise }

pub data Plan { style: Style, is_handover: Bool = false }

// `finished` is how many rounds of this stage the trainee has finished.
pub fn Stage.plan(self, finished: Int, edit rng: Rng) -> Plan {
  is_first = finished % rounds_per_stage == 0
  match self {
    :idle => Plan { style: Style { count: 3, negations: :nowhere } }
    :taxi => Plan {
      style: Style { count: if is_first { 3 } else { 4 }, negations: :on_conditions },
    }
    :climb => Plan { style: Style { count: if is_first { 4 } else { 5 } } }
    :handover => Plan { style: Style { count: if is_first { 4 } else { 5 } }, is_handover: true }
    :crosswind => Plan { style: Style { count: if is_first { 3 } else { 4 }, has_repeat: true } }
    :cruise => {
      count = rng.between(4, 6)
      Plan {
        style: Style { count, has_repeat: count < 6 and rng.chance(0.4) },
        is_handover: not is_first,
      }
    }
  }
}
