// What a miss is put down to. The verdict, the red switches, a review and the list all go by this.
import ./cases { Case, Condition, all_cases, conditions, max_conditions }
import ./masking { Meeting, cancels_out, causes, masks }
import ./pairs { Pair, isolates, judge, misses }
import ./rule { Rule }

// What stopped the change first, with the switches that are named for it. It's put down to
// `switches` alone when it didn't cancel itself out, and no mask has a switch that helps.
pub type Stop = mask(Meeting, List<Condition>) | cancelled | switches(List<Condition>)

pub fn Stop.named(self) -> List<Condition> {
  match self {
    :mask(_, switches) | :switches(switches) => switches
    :cancelled => []
  }
}

// `masks` and `culprits` are all the masks and switches that turn red.
pub data Blame { stop: Stop, masks: List<Meeting>, culprits: List<Condition> }

// A set of flips is written as a case, in which the switches to flip are on.
fn flipped_in_both(pair: Pair, flips: Case) -> Pair {
  Pair {
    first: Case { switches: pair.first.switches ^ flips.switches },
    second: Case { switches: pair.second.switches ^ flips.switches },
  }
}

spec fn is_part_of(some_flips: Case, flips: Case) -> Bool {
  every switch: Condition { flips.is_on(switch) or not some_flips.is_on(switch) }
}

// These flips make her pair valid, and no smaller part of them would.
spec fn just_mends(rule: Rule, pair: Pair, condition: Condition, flips: Case) -> Bool {
  isolates(rule, flipped_in_both(pair, flips), condition) and every fewer: Case {
    if fewer != flips and is_part_of(fewer, flips) {
      not isolates(rule, flipped_in_both(pair, fewer), condition)
    }
  }
}

spec fn helps(rule: Rule, pair: Pair, condition: Condition, switch: Condition) -> Bool {
  any flips: Case {
    flips.is_on(switch) and just_mends(rule, pair, condition, flips)
  }
}

pub fn blame(rule: Rule, pair: Pair, condition: Condition) -> Blame {
  spec can_be_mended = misses(rule, pair, condition)
    and any valid: Pair { isolates(rule, valid, condition) }

  // When the condition has a pair, every red switch helps. Only red switches are named.
  claim if can_be_mended {
    every switch in result.culprits { helps(rule, pair, condition, switch) }
  }

  claim every switch in result.stop.named() { result.culprits.has(switch) }

  helping = helping_switches(rule, pair, condition)
  blamed = masks(rule, pair, condition).filter(it => not at_fault(it, pair, helping).is_empty())
  culprits = blamed.flat_map(mask => at_fault(mask, pair, helping))
  if not cancels_out(rule, pair) {
    if blamed.first() is some(mask) {
      return Blame { stop: :mask(mask, at_fault(mask, pair, helping)), masks: blamed, culprits }
    }

    if not helping.is_empty() {
      return Blame { stop: :switches(helping), masks: [], culprits: helping }
    }
  }

  Blame { stop: :cancelled, masks: blamed, culprits }
}

// Nothing helps a condition that has no pair, so then all that cause the mask are at fault.
fn at_fault(mask: Meeting, pair: Pair, helping: [Condition]) -> List<Condition> {
  causes(mask.other, pair.first).filter(cause => helping.is_empty() or helping.has(cause))
}

fn helping_switches(rule: Rule, pair: Pair, condition: Condition) -> List<Condition> {
  claim every switch: Condition { result.has(switch) == helps(rule, pair, condition, switch) }

  ways = all_cases(max_conditions)
    .filter(flips => judge(rule, flipped_in_both(pair, flips)) == :counts(condition))
  least = ways.filter(flips => {
    not ways.any(fewer => fewer != flips and (fewer.switches & ~flips.switches) == 0)
  })

  conditions(max_conditions).filter(switch => least.any(flips => flips.is_on(switch)))
}
