// The numbered rows of a test set.
import json { Json }
import ./cases { Case }

// `numbers` has each case's row number, in order. `last_number` is the last that was given out.
pub type Rows { pub readonly numbers: Map<Case, Int> = Map(), pub readonly last_number: Int = 0 }
  claim every _, number in @numbers { number <= @last_number }
  // allow(slow-guard): there are only 64 cases.
  claim every one, number in @numbers {
    every another, other_number in @numbers { one == another or number != other_number }
  }
  // A row keeps its number, and a new row gets one that hasn't been used.
  claim every method {
    @last_number >= old @last_number and every case, number in @numbers {
      if (old @numbers).has(case) {
        (old @numbers).get(case) == number
      } else {
        number > old @last_number
      }
    }
  }

pub Rows is Json

pub fn Rows.new(cases: [Case]) -> Rows {
  claim every case: Case { result.numbers.has(case) == cases.has(case) }

  var rows = Rows {}
  for case in cases { rows.add(case) }
  rows
}

// Puts the case at the end, unless it already has a row.
pub fn Rows.add(edit self, case: Case) {
  claim every other: Case {
    @numbers.has(other) == (other == case or (old @numbers).has(other))
  }

  if @numbers.has(case) { return }
  @last_number += 1
  @numbers[case] = @last_number
}

pub fn Rows.remove(edit self, case: Case) {
  claim every other: Case {
    @numbers.has(other) == (other != case and (old @numbers).has(other))
  }

  @numbers.retain((other, _) => other != case)
}

pub fn Rows.case_in(self, number: Int) -> Case? {
  claim every case: Case { (result == case) == (@numbers.get(case) == number) }

  for case, its_number in @numbers {
    if its_number == number { return case }
  }

  none
}

// The numbers of the rows whose cases the later set hasn't got, in order.
pub fn Rows.missing_from(self, later: Rows) -> List<Int> {
  claim every number: Int {
    result.has(number)
      == any case: Case { @numbers.get(case) == number and not later.numbers.has(case) }
  }

  var missing = List<Int>()
  for case, number in @numbers {
    invariant every listed: Int {
      missing.has(listed) == any done: Case {
        not _rest.has(done) and @numbers.get(done) == listed and not later.numbers.has(done)
      }
    }

    if not later.numbers.has(case) { missing.push(number) }
  }

  missing
}
