// Writes new rules, either freely or around a nesting that has fooled the trainee.
import random { Rng }
import ./cases { Condition, ConditionCount, conditions, max_conditions }
import ./nesting { Nesting, Operand, nestings_around }
import ./pairs { find_pair }
import ./rule { Gate, Rule }

// A deeper rule is hard to read, and its diagram has no room for labels.
const max_rule_depth = 6

// A size is taken to be used up once this many drafts in a row are rules that she knows. A size
// that she could use up has only a few rules, so any that's left would turn up far sooner.
const drafts_per_size = 200

pub type Negations = nowhere | on_conditions | anywhere

// It takes three conditions to nest one gate in another.
pub type RuleSize = ConditionCount where it >= 3

// With `has_repeat`, one of the conditions is written twice.
pub data Style { count: RuleSize, negations: Negations = :anywhere, has_repeat: Bool = false }

// A rule that uses each of the first `count` conditions.
pub data Written { rule: Rule, count: ConditionCount }

// Writes a rule that's none of the `known` ones, with more conditions if the style has no other. It
// isn't one of the `familiar` ones either, unless its size has only those left.
pub fn write_new_rule(
  edit rng: Rng,
  style: Style,
  nesting: Nesting?,
  known: [Rule],
  familiar: [Rule] = [],
) -> Written {
  claim not known.has(result.rule)

  var count = style.count, drafts = 0, spare: Written? = none
  loop {
    invariant if spare is some(written) { not known.has(written.rule) }

    draft = write_rule(edit rng, Style { ..style, count }, nesting)
    if not known.has(draft.rule) {
      if not familiar.has(draft.rule) { return draft }
      spare = draft
    }

    drafts += 1
    if drafts % drafts_per_size != 0 { continue }
    if spare is some(written) { return written }
    if draft.count < max_conditions { count = draft.count + 1 }
  }
}

// A repeat can make most of a rule pointless, so drafts are written until one is worth asking.
pub fn write_rule(edit rng: Rng, style: Style, nesting: Nesting?) -> Written {
  // One more condition than the nesting needs puts it in new surroundings.
  count: ConditionCount = max(style.count, (nesting?.fewest_inputs() else 0) + 1)
  loop {
    var labels = conditions(count)
    if style.has_repeat {
      repeated = rng.below(count - 1)
      labels.insert(rng.between(repeated + 2, count), repeated)
    }

    shape = match nesting {
      some(core) => build_around(edit rng, core, labels.size, style.negations)
      none => grow(edit rng, labels.size, any_gate(edit rng), style.negations)
    }

    draft = Written { rule: labeled(shape, edit labels), count }
    if draft.is_worth_asking(style, nesting) { return draft }
  }
}

// The conditions that have a pair, and have to get through this nesting to reach the outcome.
pub fn Written.conditions_in(self, nesting: Nesting) -> List<Condition> {
  @isolable().filter(condition => {
    not @rule.repeats(condition) and nestings_around(@rule, condition).has(nesting)
  })
}

// The conditions that have a pair somewhere in the truth table.
pub fn Written.isolable(self) -> List<Condition> {
  conditions(@count).filter(condition => find_pair(@rule, @count, condition) is not none)
}

fn Written.is_worth_asking(self, style: Style, nesting: Nesting?) -> Bool {
  if @rule.depth() > max_rule_depth or has_part(@rule, is_stutter) { return false }
  if @isolable().size < @count - 1 { return false }
  if nesting is some(core) { return not @conditions_in(core).is_empty() }

  has_both_gates = has_part(@rule, part => part is :group(:all_of, _))
    and has_part(@rule, part => part is :group(:any_of, _))
  has_both_gates and (style.negations is :nowhere or has_part(@rule, part => part is :negation(_)))
}

fn has_part(rule: Rule, matches: fn(Rule) -> Bool) -> Bool {
  if matches(rule) { return true }
  match rule {
    :input(_) => false
    :negation(inner) => has_part(inner, matches)
    :group(_, parts) => parts.any(part => has_part(part, matches))
  }
}

// Nobody would write `A or B or not A`, which feeds one condition straight into a gate twice.
fn is_stutter(rule: Rule) -> Bool {
  :group(_, parts) = rule else return false
  direct = parts.filter(part => part.inputs().size == 1).flat_map(part => part.inputs())
  Set.of(direct).size < direct.size
}

// The functions below build shapes, in which every condition is this one until it's labeled.
const blank = Rule.input(0)

fn any_gate(edit rng: Rng) -> Gate {
  if rng.chance(0.5) { :all_of } else { :any_of }
}

// Gates alternate on the way down, since an `and` directly inside an `and` is no nesting at all.
fn grow(edit rng: Rng, size: Int, gate: Gate, negations: Negations) -> Rule {
  if size == 1 { return blank }

  var sizes = List.filled(if size > 3 and rng.chance(0.25) { 3 } else { 2 }, 1)
  while sizes.sum() < size { sizes[rng.below(sizes.size)] += 1 }
  :group(gate, sizes.map(share => grow_part(edit rng, share, gate, negations)))
}

fn grow_part(edit rng: Rng, size: Int, outer: Gate, negations: Negations) -> Rule {
  part = grow(edit rng, size, outer.opposite(), negations)
  may_negate = negations is :anywhere or (negations is :on_conditions and size == 1)
  negated_if(may_negate and rng.chance(0.3), part)
}

fn negated_if(is_negated: Bool, take part: Rule) -> Rule {
  if is_negated { :negation(part) } else { part }
}

fn build_around(edit rng: Rng, nesting: Nesting, size: Int, negations: Negations) -> Rule {
  core = joined(edit rng, nesting.gate, smallest(nesting.tested), smallest(nesting.masker))
  var shape = negated_if(nesting.is_negated, core), gate = nesting.gate
  var left = size - nesting.fewest_inputs()
  while left > 0 {
    share = rng.between(1, left)
    gate = gate.opposite()
    addition = grow_part(edit rng, share, gate, negations)
    shape = joined(edit rng, gate, shape, addition)
    left -= share
  }

  shape
}

fn smallest(operand: Operand) -> Rule {
  negated_if(
    operand.is_negated,
    if operand.gate is some(gate) { :group(gate, [blank, blank]) } else { blank },
  )
}

fn joined(edit rng: Rng, gate: Gate, take one: Rule, take another: Rule) -> Rule {
  :group(gate, if rng.chance(0.5) { [one, another] } else { [another, one] })
}

// Gives the shape's conditions their labels, from left to right.
fn labeled(shape: Rule, edit labels: List<Condition>) -> Rule {
  match shape {
    :input(_) => :input(labels.remove(0))
    :negation(inner) => :negation(labeled(inner, edit labels))
    :group(gate, parts) => :group(gate, parts.map(part => labeled(part, edit labels)))
  }
}
