// A rule joins conditions with and, or and not.
import scan { Scanner }
import ./cases { Case, Condition, ConditionCount, letter, max_conditions }

// One input with the `deciding` value settles a gate's output, whatever its other inputs are.
pub table Gate | word: Str | deciding: Bool {
  all_of       | "and"     | false
  any_of       | "or"      | true
}

pub fn Gate.opposite(self) -> Gate {
  if self is :all_of { :any_of } else { :all_of }
}

pub type Rule = input(Condition) | negation(Rule) | group(Gate, List<Rule>)

// What a rule means. The claims about pairs are all in terms of this.
pub spec fn is_true(rule: Rule, case: Case) -> Bool {
  match rule {
    :input(condition) => case.is_on(condition)
    :negation(inner) => not is_true(inner, case)
    :group(:all_of, parts) => parts.count(part => is_true(part, case)) == parts.size
    :group(:any_of, parts) => parts.count(part => is_true(part, case)) > 0
  }
}

pub proof fn one_input_decides(gate: Gate, parts: List<Rule>, case: Case) {
  claim (is_true(:group(gate, parts), case) == gate.deciding)
    == any part in parts { is_true(part, case) == gate.deciding }
}

pub fn Rule.outcome(self, case: Case) -> Bool {
  claim result == is_true(self, case)

  match self {
    :input(condition) => case.is_on(condition)
    :negation(inner) => not inner.outcome(case)
    :group(gate, parts) => {
      for part in parts {
        if part.outcome(case) == gate.deciding { return gate.deciding }
      }

      not gate.deciding
    }
  }
}

pub spec fn times_written(rule: Rule, condition: Condition) -> Int {
  claim result >= 0

  match rule {
    :input(written) => if written == condition { 1 } else { 0 }
    :negation(inner) => times_written(inner, condition)
    :group(_, parts) => parts.sum(part => times_written(part, condition))
  }
}

// A rule's outcome depends only on the conditions that are written in it.
pub proof fn only_its_conditions_matter(rule: Rule, first: Case, second: Case) {
  require every condition: Condition {
    times_written(rule, condition) == 0 or first.is_on(condition) == second.is_on(condition)
  }

  claim is_true(rule, first) == is_true(rule, second)

  match rule {
    :input(_) => {}
    :negation(inner) => only_its_conditions_matter(inner, first, second)
    :group(_, parts) => {
      prove every part in parts { is_true(part, first) == is_true(part, second) } by {
        only_its_conditions_matter(part, first, second)
      }
    }
  }
}

// The conditions in the order that they're written, with any repeats.
pub fn Rule.inputs(self) -> List<Condition> {
  claim every condition: Condition {
    result.count(input => input == condition) == times_written(self, condition)
  }

  match self {
    :input(condition) => [condition]
    :negation(inner) => inner.inputs()
    :group(_, parts) => {
      var found = List<Condition>()
      for at, part in parts {
        invariant every condition: Condition {
          found.count(input => input == condition)
            == parts[..at].sum(done => times_written(done, condition))
        }

        found.append(part.inputs())
      }

      found
    }
  }
}

// The most operators that lie between any condition and the outcome.
pub fn Rule.depth(self) -> Int {
  match self {
    :input(_) => 0
    :negation(inner) => inner.depth() + 1
    :group(_, parts) => (parts.map(part => part.depth()).max() else 0) + 1
  }
}

pub fn Rule.uses(self, condition: Condition) -> Bool {
  claim result == (times_written(self, condition) > 0)

  @inputs().has(condition)
}

pub fn Rule.repeats(self, condition: Condition) -> Bool {
  claim result == (times_written(self, condition) > 1)

  @inputs().count(input => input == condition) > 1
}

// How many conditions a case has to set, from A to the last letter that's written.
pub fn Rule.condition_count(self) -> ConditionCount {
  claim every condition: Condition { times_written(self, condition) == 0 or condition < result }
  claim result == 1 or times_written(self, result - 1) > 0

  for condition in reverse 0..max_conditions {
    if @uses(condition) { return condition + 1 }
  }

  1
}

// Names a part of a rule by the position to take at each level, from the outside in. What's under a
// `not` has position 0.
pub type Place = List<Int>

pub fn Rule.part_at(self, place: [Int]) -> Rule? {
  [position, ..] = place else return self
  match self {
    :input(_) => none
    :negation(inner) => inner.part_at(place[1..])
    :group(_, parts) => (try parts.get(position)).part_at(place[1..])
  }
}

// As in "A and not (B or C)".
pub fn Rule.notation(self) -> Text {
  match self {
    :input(condition) => letter(condition)
    :negation(inner) => "not {inner.bracketed()}"
    :group(gate, parts) => parts.map(part => part.bracketed()).join(" {gate.word} ")
  }
}

// The rule as it's written inside another.
pub fn Rule.bracketed(self) -> Text {
  if self is :group(_, _) { "({@notation()})" } else { @notation() }
}

// A rule is saved in its notation.
pub Rule is Shown {
  fn text(self) -> Text { @notation() }
}

pub Rule is FromText {
  fn read(text: Str) -> Rule? {
    var input = scan.new(text)
    rule = read_group(edit input) catch _ { return none }
    if input.remaining() == 0 { rule } else { none }
  }
}

fn read_group(edit input: Scanner) -> Rule {
  var parts: List<Rule> = [read_part(edit input)]
  for gate in Gate.all {
    while input.eat_token(gate.word) { parts.push(read_part(edit input)) }
    if parts.size > 1 { return :group(gate, parts) }
  }

  parts[0]
}

fn read_part(edit input: Scanner) -> Rule {
  max_depth 50

  if input.eat_token("not") { return :negation(read_part(edit input)) }
  for condition in 0..max_conditions {
    if input.eat_token(letter(condition)) { return :input(condition) }
  }

  input.expect_token("(")
  inner = read_group(edit input)
  input.expect_token(")")
  inner
}
