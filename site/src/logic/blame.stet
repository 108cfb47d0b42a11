// What a miss is put down to. The verdict, the red switches, a review and the list all go by this.
import ./cases { Condition }
import ./masking { Meeting, causes, masks }
import ./pairs { Pair }
import ./rule { Rule }

// What stopped the change first, with the switches that are named for it.
pub type Stop = mask(Meeting, List<Condition>) | cancelled

// `masks` and `culprits` are all the masks and switches that turn red.
pub data Blame { stop: Stop, masks: List<Meeting>, culprits: List<Condition> }

pub fn blame(rule: Rule, pair: Pair, condition: Condition) -> Blame {
  found = masks(rule, pair, condition)
  stop: Stop = match found.first() {
    some(mask) => :mask(mask, causes(mask.other, pair.first))
    none => :cancelled
  }

  Blame { stop, masks: found, culprits: found.flat_map(mask => causes(mask.other, pair.first)) }
}
