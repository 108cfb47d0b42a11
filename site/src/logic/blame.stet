// What a miss is put down to. The verdict, the red switches, a review and the list all go by this.
import ./cases { Case, Condition }
import ./masking { Meeting, causes, masks }
import ./pairs { Pair, isolates, misses }
import ./rule { Rule }

// What stopped the change first, with the switches that are named for it.
pub type Stop = mask(Meeting, List<Condition>) | cancelled

pub fn Stop.named(self) -> List<Condition> {
  match self {
    :mask(_, switches) => switches
    :cancelled => []
  }
}

// `masks` and `culprits` are all the masks and switches that turn red.
pub data Blame { stop: Stop, masks: List<Meeting>, culprits: List<Condition> }

// A set of flips is written as a case, in which the switches to flip are on.
fn flipped_in_both(pair: Pair, flips: Case) -> Pair {
  Pair {
    first: Case { switches: pair.first.switches ^ flips.switches },
    second: Case { switches: pair.second.switches ^ flips.switches },
  }
}

spec fn is_part_of(some_flips: Case, flips: Case) -> Bool {
  every switch: Condition { flips.is_on(switch) or not some_flips.is_on(switch) }
}

// These flips make her pair valid, and no smaller part of them would.
spec fn just_mends(rule: Rule, pair: Pair, condition: Condition, flips: Case) -> Bool {
  isolates(rule, flipped_in_both(pair, flips), condition) and every fewer: Case {
    if fewer != flips and is_part_of(fewer, flips) {
      not isolates(rule, flipped_in_both(pair, fewer), condition)
    }
  }
}

spec fn helps(rule: Rule, pair: Pair, condition: Condition, switch: Condition) -> Bool {
  any flips: Case {
    flips.is_on(switch) and just_mends(rule, pair, condition, flips)
  }
}

pub fn blame(rule: Rule, pair: Pair, condition: Condition) -> Blame {
  spec can_be_mended = misses(rule, pair, condition)
    and any valid: Pair { isolates(rule, valid, condition) }

  // When the condition has a pair, every red switch helps. Only red switches are named.
  claim if can_be_mended {
    every switch in result.culprits { helps(rule, pair, condition, switch) }
  }

  claim every switch in result.stop.named() { result.culprits.has(switch) }

  found = masks(rule, pair, condition)
  stop: Stop = match found.first() {
    some(mask) => :mask(mask, causes(mask.other, pair.first))
    none => :cancelled
  }

  Blame { stop, masks: found, culprits: found.flat_map(mask => causes(mask.other, pair.first)) }
}
