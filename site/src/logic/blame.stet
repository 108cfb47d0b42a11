// What a miss is put down to. The verdict, the red switches, a review and the list all go by this.
import ./cases { Case, Condition }
import ./helping { helping_is_the_way, helping_switches, helps, is_reached_by_helping }
import ./masking { Meeting, cancels_out, causes, mask_must_be_lifted, masks, stays_at }
import ./pairs { Pair, isolates, misses }
import ./rule { Rule, is_true, times_written }

// What stopped the change first, with the switches that are named for it. It's put down to
// `switches` alone when it didn't cancel itself out, and no mask has a switch that helps.
pub type Stop = mask(Meeting, List<Condition>) | cancelled | switches(List<Condition>)

pub fn Stop.named(self) -> List<Condition> {
  match self {
    :mask(_, switches) | :switches(switches) => switches
    :cancelled => []
  }
}

// `masks` and `culprits` are all the masks and switches that turn red.
pub data Blame { stop: Stop, masks: List<Meeting>, culprits: List<Condition> }

pub fn blame(rule: Rule, pair: Pair, condition: Condition) -> Blame {
  spec can_be_mended = misses(rule, pair, condition)
    and any valid: Pair { isolates(rule, valid, condition) }

  // When the condition has a pair, every red switch helps. Only red switches are named.
  claim if can_be_mended {
    every switch in result.culprits { helps(rule, pair, condition, switch) }
  }

  claim every switch in result.stop.named() { result.culprits.has(switch) }

  // She's never left with nothing to flip, unless the condition cancelled itself out.
  claim if can_be_mended and result.stop is not :cancelled { not result.stop.named().is_empty() }

  // What the verdict says of switches alone is true: no valid pair leaves them all as they are.
  claim if misses(rule, pair, condition) and result.stop is :switches(named) {
    every valid: Pair {
      if isolates(rule, valid, condition) {
        any switch in named { valid.first.is_on(switch) != pair.first.is_on(switch) }
      }
    }
  }

  // Only a mask that's in her way is blamed, and a condition that's written once keeps them all.
  claim every mask in result.masks { masks_in_the_way(rule, pair, condition).has(mask) }
  claim if can_be_mended and times_written(rule, condition) == 1 {
    result.masks == masks(rule, pair, condition) and result.stop is :mask(_, _)
  }

  // Only the first mask that's blamed can be what stopped the change.
  claim if result.stop is :mask(first, _) { result.masks.first() == first }

  // A condition that has a pair is said to have cancelled itself out just when it did.
  claim if can_be_mended { (result.stop is :cancelled) == cancels_out(rule, pair) }

  helping = helping_switches(rule, pair, condition)
  prove every mask in masks(rule, pair, condition) {
    if can_be_mended and times_written(rule, condition) == 1 { can_lift(helping, mask, pair) }
  } by {
    helping_lifts(rule, pair, condition, mask, helping)
  }

  blamed = blamed_masks(rule, pair, condition, helping)

  // Without this step, the proof about a condition that's written once needs a long search.
  prove if can_be_mended and times_written(rule, condition) == 1 {
    blamed == masks(rule, pair, condition)
  }

  culprits = blamed.flat_map(mask => at_fault(mask, pair, helping))
  if cancels_out(rule, pair) { return Blame { stop: :cancelled, masks: blamed, culprits } }
  if blamed.first() is some(mask) {
    return Blame { stop: :mask(mask, at_fault(mask, pair, helping)), masks: blamed, culprits }
  }

  if not helping.is_empty() {
    return Blame { stop: :switches(helping), masks: [], culprits: helping }
  }

  // Only a condition that isn't in the rule gets this far, and it takes a damaged save for the
  // cases to differ in one. Any other has a switch that helps, or has no pair and a blamed mask.
  // There's nothing to name, so it's given the one verdict that names nothing.
  Blame { stop: :cancelled, masks: [], culprits: [] }
}

// This alone decides which masks are blamed. They're those that are in her way, and have a switch
// at fault.
fn blamed_masks(
  rule: Rule,
  pair: Pair,
  condition: Condition,
  helping: [Condition],
) -> List<Meeting> {
  masks_in_the_way(rule, pair, condition)
    .filter(mask => not at_fault(mask, pair, helping).is_empty())
}

fn masks_in_the_way(rule: Rule, pair: Pair, condition: Condition) -> List<Meeting> {
  // It makes up no mask, and leaves none out unless the condition is repeated.
  claim every mask in result { masks(rule, pair, condition).has(mask) }
  claim if times_written(rule, condition) <= 1 { result == masks(rule, pair, condition) }

  held = masks(rule, pair, condition)
  if not rule.repeats(condition) { return held }
  held.filter(mask => is_in_the_way(mask, held, rule, pair, condition))
}

// A repeated condition needs only one of its two paths, and opening both may make it cancel out. So
// what happens at the gate where they join decides whether a mask on one of them is in her way.
fn is_in_the_way(
  mask: Meeting,
  held: [Meeting],
  rule: Rule,
  pair: Pair,
  condition: Condition,
) -> Bool {
  for depth in 0..mask.gate_place.size {
    some(:group(join, inputs)) = rule.part_at(mask.gate_place[..depth]) else continue
    paths = inputs.filter(input => input.uses(condition))
    if paths.size == 1 { continue }

    // If neither path brings anything to the join, she may open either.
    if paths.all(path => stays_at(not join.deciding, path, pair)) { return true }

    // Otherwise a mask does harm only by making its path hold the join, which shuts out the other.
    // It can't do that past a mask further out that sends the other value.
    return held
      .filter(it => it.gate_place.size > depth and mask.gate_place.starts_with(it.gate_place))
      .all(it => value_sent(it, rule, depth) == join.deciding)
  }

  true
}

// The value that a mask sends on to the gate at this depth, if nothing between them holds it up.
fn value_sent(mask: Meeting, rule: Rule, depth: Int) -> Bool {
  var value = mask.gate.deciding
  for between in depth..mask.gate_place.size {
    if rule.part_at(mask.gate_place[..between]) is some(:negation(_)) { value = not value }
  }

  value
}

// Nothing helps a condition that has no pair, so then all that cause the mask are at fault.
fn at_fault(mask: Meeting, pair: Pair, helping: [Condition]) -> List<Condition> {
  claim every switch in result { helping.is_empty() or helping.has(switch) }
  claim if can_lift(helping, mask, pair) { not result.is_empty() }

  causes(mask.other, pair.first).filter(cause => helping.is_empty() or helping.has(cause))
}

// Whether she could change the mask's value with these switches alone.
spec fn can_lift(switches: [Condition], mask: Meeting, pair: Pair) -> Bool {
  any case: Case {
    is_true(mask.other, case) != is_true(mask.other, pair.first) and every switch: Condition {
      case.is_on(switch) == pair.first.is_on(switch) or switches.has(switch)
    }
  }
}

// A condition that's written once has one path, so the switches that help lift each mask on it.
proof fn helping_lifts(
  rule: Rule,
  miss: Pair,
  condition: Condition,
  mask: Meeting,
  helping: [Condition],
) {
  require times_written(rule, condition) == 1, masks(rule, miss, condition).has(mask)
  require misses(rule, miss, condition), any valid: Pair { isolates(rule, valid, condition) }
  require every switch: Condition { helping.has(switch) == helps(rule, miss, condition, switch) }

  claim can_lift(helping, mask, miss)

  prove every valid: Pair {
    if isolates(rule, valid, condition) {
      any near: Pair { is_reached_by_helping(rule, miss, condition, near) }
    }
  } by {
    helping_is_the_way(rule, miss, condition, valid)
  }

  prove every near: Pair {
    if is_reached_by_helping(rule, miss, condition, near) { can_lift(helping, mask, miss) }
  } by {
    mask_must_be_lifted(rule, miss, condition, mask, near)
  }
}
