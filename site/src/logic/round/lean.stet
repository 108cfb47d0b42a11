// The smallest set, and when a rule counts as one of her lean sets.
part of round

// Once she asks for a smallest set, it's in view until her own set is lean.
pub type Advice = unasked | in_view | put_away

// Whether no set that the switches could make would do with fewer than `size` cases.
spec fn Round.takes_at_least(self, size: Int) -> Bool {
  every other_set: List<Case> {
    if @accepts(other_set) and every case in other_set { case.fits(@count) } {
      size <= other_set.size
    }
  }
}

// Only an edited save can have a rule or a row that the switches don't match.
spec fn Round.fits_bench(self) -> Bool {
  @covers_rule and every case, _ in @rows.numbers { case.fits(@count) }
}

// Whether the round is finished, and no smaller set would do.
spec fn Round.is_lean(self) -> Bool { @has_every_answer() and @takes_at_least(@rows.numbers.size) }

// Whether the rule counts as lean just when it should, after a step from `earlier`. It goes on
// counting if it did, and begins to if the set is now lean and she hasn't asked for a smallest one.
spec fn Round.is_counted_rightly(self, earlier: Round) -> Bool {
  @counts_as_lean == (earlier.counts_as_lean or (@advice is :unasked and @is_lean()))
}

fn Round.note_if_lean(edit self) {
  claim identical(self, Round { ..old self, counts_as_lean: @counts_as_lean, advice: @advice })
  claim (@advice is :unasked) == (old @advice is :unasked)
  claim if @fits_bench() { @is_counted_rightly(old self) }

  if not @is_finished() or @fewer_cases() is not none { return }
  if @advice is :unasked { @counts_as_lean = true } else { @advice = :put_away }
}

// The fewest cases, if the round is finished and its set has more.
pub fn Round.fewer_cases(self) -> Int? {
  claim if @fits_bench() { (result is none) == (not @is_finished() or @is_lean()) }
  claim if @covers_rule and result is some(fewest) {
    @takes_at_least(fewest)
      and any smallest: List<Case> { @accepts(smallest) and smallest.size == fewest }
  }

  smallest = try @smallest_set()
  if smallest.size < @rows.numbers.size { smallest.size } else { none }
}

pub fn Round.ask_for_smallest(edit self) {
  claim identical(self, Round { ..old self, advice: @advice })

  if @fewer_cases() is not none { @advice = :in_view }
}

spec fn Round.rows_among(self, test_set: [Case]) -> Int {
  test_set.count(case => @rows.numbers.has(case))
}

// A lean set that keeps as many of her rows as any does. There's none until the round is finished.
pub fn Round.smallest_set(self) -> List<Case>? {
  claim (result is none) == not @is_finished()
  claim if @covers_rule and result is some(smallest) {
    @accepts(smallest) and smallest.all_distinct(case => case) and @takes_at_least(smallest.size)
  }

  claim if result is some(smallest) {
    smallest.size <= @rows.numbers.size and every other_set: List<Case> {
      if @accepts(other_set)
          and other_set.size == smallest.size
          and every case in other_set { case.fits(@count) } {
        @rows_among(other_set) <= @rows_among(smallest)
      }
    }
  }

  // Each case that she lacks is one of a valid pair, so she can add it.
  claim if result is some(smallest) {
    every case in smallest { @rows.numbers.has(case) or @has_partner(case) }
  }

  if not @is_finished() { return none }

  (choices, present) = (@choices(), @test_set())
  smallest = smallest_holding(@inherited, choices, present)
  proof if @covers_rule { finished_set_is_complete(self) }
  prove every other_set: List<Case> {
    other_set.count(case => not present.has(case)) == other_set.size - @rows_among(other_set)
  }

  smallest
}

// The valid pairs for each question. A set that has one of each is complete.
fn Round.choices(self) -> List<List<Pair>> {
  claim every set: List<Case> {
    if @covers_rule and holds(set, @inherited, result) { @accepts(set) }
  }

  claim every set: List<Case> {
    if @accepts(set) and every case in set { case.fits(@count) } { holds(set, @inherited, result) }
  }

  claim every case: Case {
    if is_among(case, result) { @has_partner(case) }
  }

  var choices = List<List<Pair>>()
  for at, question in @questions {
    invariant choices.size == at and every done in 0..at {
      are_pairs_for(choices[done], @rule, @count, @questions[done].condition)
    }

    choices.push(valid_pairs(@rule, @count, question.condition))
  }

  prove every set: List<Case> {
    if @covers_rule and holds(set, @inherited, choices) { @accepts(set) }
  } by {
    prove every at, question in @questions { shows(set, @rule, question.condition) } by {
      if choices[at].first_where(pair => pair.is_in(set)) is some(pair) {
        one_pair_shows(set, @rule, pair, question.condition)
      }
    }

    questions_are_enough(self, set)
  }

  prove every set: List<Case> {
    if @accepts(set) and every case in set { case.fits(@count) } { holds(set, @inherited, choices) }
  } by {
    prove every at, pairs in choices {
      any pair in pairs { pair.is_in(set) }
    } by {
      prove shows(set, @rule, @questions[at].condition)
    }
  }

  choices
}

spec fn Round.has_partner(self, case: Case) -> Bool {
  any pair: Pair {
    pair.fits(@count)
      and (case == pair.first or case == pair.second)
      and any condition: Condition { isolates(@rule, pair, condition) }
  }
}
