// Adding and dropping rows in a finished set, which has to stay complete.
part of round

// Whether a set could be handed in for this round.
spec fn Round.accepts(self, test_set: [Case]) -> Bool {
  is_complete(test_set, @rule) and every case in @inherited { test_set.has(case) }
}

// No Round can be made that breaks this, so it holds whatever she adds or drops.
pub proof fn finished_set_is_complete(round: Round) {
  require round.covers_rule, round.is_finished()

  claim round.accepts(round.rows.numbers.keys())

  questions_are_enough(round, round.rows.numbers.keys())
}

proof fn questions_are_enough(round: Round, test_set: [Case]) {
  require round.covers_rule

  claim round.accepts(test_set)
    == ((every case in round.inherited { test_set.has(case) })
      and every question in round.questions { shows(test_set, round.rule, question.condition) })

  if every case in round.inherited { test_set.has(case) } {
    more_cases_show_as_much(round.inherited, test_set, round.rule)
  }

  prove every condition: Condition {
    can_be_shown(round.rule, condition)
      == (condition < round.count and has_pair(round.rule, round.count, condition))
  } by {
    truth_table_is_enough(round.rule, round.count, condition)
  }
}

// Once the round is finished, a valid pair adds whichever of its cases the set lacks.
pub fn Round.add(edit self, pair: Pair) {
  claim identical(self, Round { ..old self, rows: @rows })
  spec is_added = (old self).is_finished()
    and any condition: Condition { isolates(old @rule, pair, condition) }
  claim is_added or identical(self, old self)
  claim every case: Case {
    @rows.numbers.has(case)
      == ((old @rows).numbers.has(case)
        or (is_added and (case == pair.first or case == pair.second)))
  }

  if @is_finished() and judge(@rule, pair) is :counts(_) { @add_rows(pair) }
}

spec fn Round.rows_without(self, case: Case) -> [Case] {
  @rows.numbers.keys().filter(other => other != case)
}

// The conditions that would lose their last pair if this case left the set.
pub fn Round.needing(self, case: Case) -> List<Condition> {
  claim every condition: Condition {
    result.has(condition)
      == (condition < @count
        and shows(@rows.numbers.keys(), @rule, condition)
        and not shows(@rows_without(case), @rule, condition))
  }

  test_set = @test_set()
  rest = test_set.filter(other => other != case)
  conditions(@count).filter(condition => {
    find_pair_among(test_set, @rule, condition) is not none
      and find_pair_among(rest, @rule, condition) is none
  })
}

// Whether she may try to drop the case, which she can't do to a colleague's.
pub fn Round.offers_drop(self, case: Case) -> Bool { @is_finished() and not @inherited.has(case) }

// Whether the round is finished, and the set would still do without this case.
pub spec fn Round.can_spare(self, case: Case) -> Bool {
  @has_every_answer() and @accepts(@rows_without(case))
}

pub fn Round.can_drop(self, case: Case) -> Bool {
  claim if @covers_rule { result == @can_spare(case) }
  claim if result {
    every question in @questions { shows(@rows_without(case), @rule, question.condition) }
  }

  spec rest = @rows_without(case)
  proof if @covers_rule { questions_are_enough(self, rest) }
  if not @offers_drop(case) or not @needing(case).is_empty() { return false }
  prove every question in @questions { shows(rest, @rule, question.condition) }
  true
}

// Takes one of her own cases out of a finished set, unless it's needed.
pub fn Round.drop(edit self, case: Case) {
  claim @questions == old @questions

  // The case goes just when the rest would do, and no other case ever does.
  spec can_go = (old self).is_finished() and (old self).accepts((old self).rows_without(case))
  claim every other: Case {
    if @covers_rule or other != case or not (old @rows).numbers.has(case) {
      @rows.numbers.has(other)
        == ((old @rows).numbers.has(other) and not (other == case and can_go))
    }
  }

  claim if @fits_bench() and can_go { @is_counted_rightly(old self) }
  claim if @covers_rule { can_go or identical(self, old self) }
  claim @rows.numbers.size <= (old @rows).numbers.size
  claim (@advice is :unasked) == (old @advice is :unasked)

  spec rest = @rows_without(case)
  if not @can_drop(case) { return }
  prove every question in @questions { shows(rest, @rule, question.condition) }
  @rows.remove(case)
  proof more_cases_show_as_much(rest, @rows.numbers.keys(), @rule)
  @note_if_lean()
}
