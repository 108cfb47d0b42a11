import ./helpers { rule_of }

test "a condition has a nesting for each part that could mask it" {
  expect nestings_around(rule_of("(A or B) and not C"), 0) == [
    Nesting { gate: :any_of, is_negated: false, tested: Operand {}, masker: Operand {} },
    Nesting {
      gate: :all_of,
      is_negated: false,
      tested: Operand { gate: :any_of },
      masker: Operand { is_negated: true },
    },
  ]
}

test "a nesting doesn't depend on the letters or their order" {
  expect nestings_around(rule_of("(A or B) and not C"), 0)
    == nestings_around(rule_of("not A and (B or C)"), 2)
}

test "a negated group keeps its gate" {
  expect nestings_around(rule_of("not (not (A and B) or not (C or D))"), 0)[1].description()
    == "Inside a negated “or”, a negated “or” masks a negated “and”."
}
