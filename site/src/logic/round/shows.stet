// What the tables list under “Shows”.
part of round

// The conditions for which the test set has this case's valid partner. An open one is left out,
// since picking out its pair is her job.
pub fn Round.shown_by(self, case: Case) -> List<Condition> {
  claim every condition in 0..@count {
    result.has(condition)
      == (not @is_open(condition)
        and any second in @test_set() { isolates(@rule, Pair { first: case, second }, condition) })
  }

  prove every condition: Condition {
    every second: Case {
      differs_only_in(Pair { first: case, second }, condition)
        == (second == case.flipped(condition))
    }
  } by {
    has_one_partner(case, condition)
  }

  test_set = @test_set()
  @could_show(case).filter(it => not @is_open(it) and test_set.has(case.flipped(it)))
}

// The conditions that would change this case's outcome if they alone were flipped.
pub fn Round.could_show(self, case: Case) -> List<Condition> {
  claim every condition in 0..@count {
    result.has(condition) == isolates(@rule, Pair.flipping(case, condition), condition)
  }

  conditions(@count).filter(condition => judge(@rule, Pair.flipping(case, condition)) is :counts(_))
}
