// A test case sets each of a rule's conditions to true or false.

// Six conditions make a truth table of 64 rows, which someone can still read through.
pub const max_conditions = 6

// Conditions are numbered from 0, and shown as the letters from A.
pub type Condition = Int where 0 <= it < max_conditions
pub type ConditionCount = Int where 1 <= it <= max_conditions

// Bit n is set if condition n is true.
pub type Switches = u8 where it < 64
pub data Case { switches: Switches = 0 }

// F is skipped, since it stands for false.
const letters: List<Text> = ["A", "B", "C", "D", "E", "G"]

pub fn letter(condition: Condition) -> Text { letters[condition] }

pub fn initial(value: Bool) -> Text {
  if value { "T" } else { "F" }
}

pub fn conditions(count: ConditionCount) -> List<Condition> {
  claim result.size == count and every i in 0..count { result[i] == i }

  var all = List<Condition>()
  for condition in 0..count { all.push(condition) }
  all
}

pub fn Case.is_on(self, condition: Condition) -> Bool { (@switches >> condition) & 1 == 1 }

pub fn Case.flipped(self, condition: Condition) -> Case {
  claim every other: Condition {
    (result.is_on(other) != @is_on(other)) == (other == condition)
  }

  Case { switches: @switches ^ (u8(1) << condition) }
}

// Whether the case can be set up with only the first `count` switches.
pub fn Case.fits(self, count: ConditionCount) -> Bool { @switches < (u8(1) << count) }

// The rows of a truth table.
pub fn all_cases(count: ConditionCount) -> List<Case> {
  claim every case in result { case.fits(count) }
  claim every case: Case {
    if case.fits(count) { result.get(case.switches) == case }
  }

  var rows = List<Case>()
  for switches in 0..(u8(1) << count) { rows.push(Case { switches }) }
  rows
}
