import ./blame { blame }
import ./cases { all_cases }
import ./helpers { rule_of }
import ./masking { masks }
import ./pairs { Pair }

fn written(seed: Int, style: Style, nesting: Nesting?) -> Written {
  var rng = random.new(seed)
  write_rule(edit rng, style, nesting)
}

fn every_nesting() -> List<Nesting> {
  var operands = List<Operand>(), nestings = List<Nesting>()
  for is_negated in [false, true] {
    operands.push(Operand { is_negated })
    for gate in Gate.all { operands.push(Operand { is_negated, gate }) }
  }

  for gate in Gate.all {
    for is_negated in [false, true] {
      for tested in operands {
        for masker in operands { nestings.push(Nesting { gate, is_negated, tested, masker }) }
      }
    }
  }

  nestings
}

test "a rule brings in its conditions in order" (seed: Int, style: Style, nesting: Nesting?) {
  draft = written(seed, style, nesting)
  inputs = draft.rule.inputs()
  var introduced = List<Condition>()
  for input in inputs {
    if not introduced.has(input) { introduced.push(input) }
  }

  expect introduced == conditions(draft.count)
  expect draft.rule.condition_count() == draft.count
  expect inputs.size - draft.count == if style.has_repeat { 1 } else { 0 }
}

test "every nesting can come back, in a rule of any size" {
  set_time_limit(2m)
  style = Style { count: each(3..=6), has_repeat: each(false, true) }
  for seed, nesting in every_nesting() {
    draft = written(seed, style, nesting)

    // Some pair for a condition that will be asked about is masked by just that nesting.
    expect draft.isolable().any(condition => all_cases(draft.count).any(case => {
      // Finding the masks is quick, and spares most pairs the slower work of blaming them.
      pair = Pair.flipping(case, condition)
      masks(draft.rule, pair, condition).any(mask => Nesting.at(mask) == nesting)
        and blame(draft.rule, pair, condition).masks.any(mask => Nesting.at(mask) == nesting)
    }))
  }
}

// So a rule never has to grow just to differ from the last.
test "even the smallest style has more than one rule for each nesting" {
  style = Style {
    count: 3,
    negations: each(Negations.nowhere, Negations.anywhere),
    has_repeat: each(false, true),
  }

  for nesting in every_nesting() {
    expect [1, 2, 3, 4, 5, 6, 7, 8, 9].any(
      seed => written(seed, style, nesting) != written(0, style, nesting)
    )
  }
}

// The drill rules out three at most: the last miss's, the one pass's, and the rule just before.
test "a rule grows just when its usual size has no new one, and six conditions are always enough" {
  set_time_limit(2m)
  style = Style { count: each(3, 6), negations: each(Negations.nowhere, Negations.anywhere) }
  for seed, nesting in every_nesting() {
    usual_count = written(seed, style, nesting).count
    var rng = random.new(seed), known = List<Rule>()
    for _ in 0..4 {
      new = write_new_rule(edit rng, style, nesting, known)
      expect not known.has(new.rule) and not new.conditions_in(nesting).is_empty()
      if new.count != usual_count {
        expect new.count == usual_count + 1
        for other in 0..40 { expect known.has(written(other, style, nesting).rule) }
      }

      known.push(new.rule)
    }
  }
}

test "a rule that's only familiar is passed over if it can be, but never makes a rule grow" (
  seed: Int,
) {
  (left, right) = (rule_of("(A or B) and C"), rule_of("A and (B or C)"))
  style = Style { count: 3, negations: :nowhere }
  nesting = nestings_around(left, 0)[0]
  var rng = random.new(seed)
  expect write_new_rule(edit rng, style, nesting, [], familiar: [left]).rule == right
  expect write_new_rule(edit rng, style, nesting, [right], familiar: [left]).rule == left
}

test "the easier styles keep `not` where they say" (seed: Int, count: RuleSize) {
  plain = written(seed, Style { count, negations: :nowhere }, none).rule
  expect not has_part(plain, part => part is :negation(_))

  negated = written(seed, Style { count, negations: :on_conditions }, none).rule
  expect has_part(negated, part => part is :negation(:input(_)))
  expect not has_part(negated, part => part is :negation(:group(_, _)))
}

expect is_stutter(rule_of("A or B or not A")) and not is_stutter(rule_of("A or (B and not A)"))
