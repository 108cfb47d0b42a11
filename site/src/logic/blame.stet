// What a miss is put down to. The verdict, the red switches, a review and the list all go by this.
import ./cases { Case, Condition }
import ./helping { helping_is_the_way, helping_switches, helps, is_reached_by_helping }
import ./masking { Meeting, cancels_out, causes, mask_must_be_lifted, masks }
import ./pairs { Pair, isolates, misses }
import ./rule { Rule, is_true, times_written }

// What stopped the change first, with the switches that are named for it. It's put down to
// `switches` alone when it didn't cancel itself out, and no mask has a switch that helps.
pub type Stop = mask(Meeting, List<Condition>) | cancelled | switches(List<Condition>)

pub fn Stop.named(self) -> List<Condition> {
  match self {
    :mask(_, switches) | :switches(switches) => switches
    :cancelled => []
  }
}

// `masks` and `culprits` are all the masks and switches that turn red.
pub data Blame { stop: Stop, masks: List<Meeting>, culprits: List<Condition> }

pub fn blame(rule: Rule, pair: Pair, condition: Condition) -> Blame {
  spec can_be_mended = misses(rule, pair, condition)
    and any valid: Pair { isolates(rule, valid, condition) }

  // When the condition has a pair, every red switch helps. Only red switches are named.
  claim if can_be_mended {
    every switch in result.culprits { helps(rule, pair, condition, switch) }
  }

  claim every switch in result.stop.named() { result.culprits.has(switch) }

  // She's never left with nothing to flip, unless the condition cancelled itself out.
  claim if can_be_mended and result.stop is not :cancelled { not result.stop.named().is_empty() }

  // What the verdict says of switches alone is true: no valid pair leaves them all as they are.
  claim if misses(rule, pair, condition) and result.stop is :switches(named) {
    every valid: Pair {
      if isolates(rule, valid, condition) {
        any switch in named { valid.first.is_on(switch) != pair.first.is_on(switch) }
      }
    }
  }

  // No new mask is blamed, and a condition that's written once keeps them all.
  spec held = masks(rule, pair, condition)
  claim every mask in result.masks { held.has(mask) }
  claim if can_be_mended and times_written(rule, condition) == 1 {
    result.masks == held and result.stop is :mask(_, _)
  }

  // Only the first mask that's blamed can be what stopped the change.
  claim if result.stop is :mask(first, _) { result.masks.first() == first }

  helping = helping_switches(rule, pair, condition)
  found = masks(rule, pair, condition)
  prove every mask in found {
    if can_be_mended and times_written(rule, condition) == 1 { can_lift(helping, mask, pair) }
  } by {
    helping_lifts(rule, pair, condition, mask, helping)
  }

  blamed = found.filter(mask => not at_fault(mask, pair, helping).is_empty())

  // Without this step, the proof about a condition that's written once needs a long search.
  prove if can_be_mended and times_written(rule, condition) == 1 { blamed == found }
  culprits = blamed.flat_map(mask => at_fault(mask, pair, helping))
  if not cancels_out(rule, pair) {
    if blamed.first() is some(mask) {
      return Blame { stop: :mask(mask, at_fault(mask, pair, helping)), masks: blamed, culprits }
    }

    if not helping.is_empty() {
      return Blame { stop: :switches(helping), masks: [], culprits: helping }
    }
  }

  Blame { stop: :cancelled, masks: blamed, culprits }
}

// Nothing helps a condition that has no pair, so then all that cause the mask are at fault.
fn at_fault(mask: Meeting, pair: Pair, helping: [Condition]) -> List<Condition> {
  claim every switch in result { helping.is_empty() or helping.has(switch) }
  claim if can_lift(helping, mask, pair) { not result.is_empty() }

  causes(mask.other, pair.first).filter(cause => helping.is_empty() or helping.has(cause))
}

// Whether she could change the mask's value with these switches alone.
spec fn can_lift(switches: [Condition], mask: Meeting, pair: Pair) -> Bool {
  any case: Case {
    is_true(mask.other, case) != is_true(mask.other, pair.first) and every switch: Condition {
      case.is_on(switch) == pair.first.is_on(switch) or switches.has(switch)
    }
  }
}

// A condition that's written once has one path, so the switches that help lift each mask on it.
proof fn helping_lifts(
  rule: Rule,
  miss: Pair,
  condition: Condition,
  mask: Meeting,
  helping: [Condition],
) {
  require times_written(rule, condition) == 1, masks(rule, miss, condition).has(mask)
  require misses(rule, miss, condition), any valid: Pair { isolates(rule, valid, condition) }
  require every switch: Condition { helping.has(switch) == helps(rule, miss, condition, switch) }

  claim can_lift(helping, mask, miss)

  prove every valid: Pair {
    if isolates(rule, valid, condition) {
      any near: Pair { is_reached_by_helping(rule, miss, condition, near) }
    }
  } by {
    helping_is_the_way(rule, miss, condition, valid)
  }

  prove every near: Pair {
    if is_reached_by_helping(rule, miss, condition, near) { can_lift(helping, mask, miss) }
  } by {
    mask_must_be_lifted(rule, miss, condition, mask, near)
  }
}
