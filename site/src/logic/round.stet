// One rule, the conditions that are asked about it, and the credit for showing them.
import ./cases { Case, Condition, ConditionCount, conditions }
import ./coverage {
  can_be_shown, covers, has_pair, is_complete, more_cases_show_as_much, one_pair_shows, shows,
  truth_table_is_enough,
}
import ./pairs {
  Pair, Verdict, are_pairs_for, differs_only_in, find_pair, find_pair_among, has_one_partner,
  isolates, judge, valid_pairs,
}
import ./rows { Rows }
import ./rule { Rule, only_its_conditions_matter, times_written }
import ./smallest { holds, is_among, smallest_holding }

// `answer` is the pair by which the trainee showed the condition, once she has.
pub data Question { condition: Condition, answer: Pair? = none }

// Once she asks for a smallest set, it's in view until her own set is lean.
pub type Advice = unasked | in_view | put_away

// `inherited` is someone else's test set, and is empty in a round that starts from nothing.
// `covers_rule` is false only in a damaged save, which Exercise refuses. It's a field because the
// claims that test a save can't recurse. `counts_as_lean` says whether the rule is among her lean
// sets, whatever she has added since.
pub type Round {
  pub readonly rule: Rule,
  pub readonly count: ConditionCount,
  pub readonly covers_rule: Bool,
  pub readonly inherited: List<Case>,
  pub readonly questions: List<Question>,
  pub readonly rows: Rows,
  pub readonly counts_as_lean: Bool = false,
  pub readonly advice: Advice = :unasked,
}
  claim @covers_rule == covers(@count, @rule)
  // Every condition that's asked about has a pair that the switches can be set to.
  claim every question in @questions { has_pair(@rule, @count, question.condition) }
  // Every condition that has a pair is asked about, unless the inherited set shows it.
  claim every condition in 0..@count {
    if has_pair(@rule, @count, condition) and not shows(@inherited, @rule, condition) {
      any question in @questions { question.condition == condition }
    }
  }
  // None is asked about twice, so none can earn two points.
  claim every later in 0..@questions.size {
    every earlier in 0..later { @questions[earlier].condition != @questions[later].condition }
  }
  // Only a pair that counts is ever taken as an answer.
  claim every question in @questions {
    if question.answer is some(pair) { isolates(@rule, pair, question.condition) }
  }
  // The set keeps the colleague's rows, and a pair for each condition that she has shown.
  claim every case in @inherited { @rows.numbers.has(case) }
  claim every question in @questions {
    question.answer is none or shows(@rows.numbers.keys(), @rule, question.condition)
  }
  // Once a rule counts as lean it always does, and once she has asked for help it can't begin to.
  claim every method {
    if old @counts_as_lean or old @advice != :unasked { @counts_as_lean == old @counts_as_lean }
  }
  claim every method { old @advice == :unasked or @advice != :unasked }

// Whether a set could be handed in for this round.
spec fn Round.accepts(self, test_set: [Case]) -> Bool {
  is_complete(test_set, @rule) and every case in @inherited { test_set.has(case) }
}

// Whether no set that the switches could make would do with fewer than `size` cases.
spec fn Round.takes_at_least(self, size: Int) -> Bool {
  every other_set: List<Case> {
    if @accepts(other_set) and every case in other_set { case.fits(@count) } {
      size <= other_set.size
    }
  }
}

// Only an edited save can have a rule or a row that the switches don't match.
spec fn Round.fits_bench(self) -> Bool {
  @covers_rule and every case, _ in @rows.numbers { case.fits(@count) }
}

// Whether the round is finished, and no smaller set would do.
spec fn Round.is_lean(self) -> Bool { @has_every_answer() and @takes_at_least(@rows.numbers.size) }

// Whether the rule counts as lean just when it should, after a step from `earlier`. It goes on
// counting if it did, and begins to if the set is now lean and she hasn't asked for a smallest one.
spec fn Round.is_counted_rightly(self, earlier: Round) -> Bool {
  @counts_as_lean == (earlier.counts_as_lean or (@advice is :unasked and @is_lean()))
}

// No Round can be made that breaks this, so it holds whatever she adds or drops.
pub proof fn finished_set_is_complete(round: Round) {
  require round.covers_rule, round.is_finished()

  claim round.accepts(round.rows.numbers.keys())

  questions_are_enough(round, round.rows.numbers.keys())
}

proof fn questions_are_enough(round: Round, test_set: [Case]) {
  require round.covers_rule

  claim round.accepts(test_set)
    == ((every case in round.inherited { test_set.has(case) })
      and every question in round.questions { shows(test_set, round.rule, question.condition) })

  if every case in round.inherited { test_set.has(case) } {
    more_cases_show_as_much(round.inherited, test_set, round.rule)
  }

  prove every condition: Condition {
    can_be_shown(round.rule, condition)
      == (condition < round.count and has_pair(round.rule, round.count, condition))
  } by {
    truth_table_is_enough(round.rule, round.count, condition)
  }
}

pub fn Round.new(take rule: Rule, take inherited: List<Case>) -> Round {
  claim result.rule == rule and result.inherited == inherited and result.covers_rule
  claim not result.counts_as_lean

  // It asks about just those conditions that can be shown, and haven't been.
  claim every condition: Condition {
    result.is_open(condition)
      == (can_be_shown(rule, condition) and not shows(inherited, rule, condition))
  }

  count = rule.condition_count()
  prove every condition: Condition {
    can_be_shown(rule, condition) == (condition < count and has_pair(rule, count, condition))
  } by {
    truth_table_is_enough(rule, count, condition)
  }

  Round.unanswered(count, rule, inherited)
}

// Makes a round that has its questions, and no answers yet. Only the first `count` conditions are
// asked about, since a save gives its own count.
fn Round.unanswered(count: ConditionCount, take rule: Rule, take inherited: List<Case>) -> Round {
  claim result.count == count and result.rule == rule and result.inherited == inherited
  claim not result.counts_as_lean
  claim every condition: Condition {
    result.is_open(condition)
      == (condition < count
        and has_pair(rule, count, condition)
        and not shows(inherited, rule, condition))
  }

  var questions = List<Question>()
  for condition in 0..count {
    if find_pair(rule, count, condition) is none { continue }
    if find_pair_among(inherited, rule, condition) is none {
      questions.push(Question { condition })
    }
  }

  covers_rule = count == rule.condition_count()
  Round { rule, count, covers_rule, inherited, questions, rows: Rows(inherited) }
}

pub fn Round.is_open(self, condition: Condition) -> Bool { @questions.has(Question { condition }) }

pub proof fn open_is_written(round: Round, condition: Condition) {
  require round.is_open(condition)

  claim times_written(round.rule, condition) > 0

  prove every pair: Pair {
    if times_written(round.rule, condition) == 0 and differs_only_in(pair, condition) {
      not isolates(round.rule, pair, condition)
    }
  } by {
    only_its_conditions_matter(round.rule, pair.first, pair.second)
  }
}

pub fn Round.points(self) -> Int { @questions.count(question => question.answer is not none) }

// Whichever pair shows an open condition earns a point, and nothing else does.
pub spec fn earns_point(round: Round, pair: Pair) -> Bool {
  any condition: Condition {
    round.is_open(condition) and isolates(round.rule, pair, condition)
  }
}

pub fn Round.submit(edit self, pair: Pair) -> Verdict {
  spec earns = earns_point(old self, pair)
  claim @points() == (old self).points() + if earns { 1 } else { 0 }

  // Once a condition is shown, no pair earns its point again.
  claim every condition: Condition {
    if isolates(@rule, pair, condition) { not @is_open(condition) }
  }

  // The pair that earns a point joins the set, and no other case does.
  claim every case: Case {
    @rows.numbers.has(case)
      == ((old @rows).numbers.has(case) or (earns and (case == pair.first or case == pair.second)))
  }

  // A miss takes nothing away, and no pair uses up the chance to show another condition.
  claim if not earns { identical(self, old self) }
  claim every condition: Condition {
    isolates(old @rule, pair, condition) or @is_open(condition) == (old self).is_open(condition)
  }

  // It counts as soon as her last answer makes a lean set.
  claim if earns and @fits_bench() { @is_counted_rightly(old self) }

  if @answer_with(pair) { @note_if_lean() }
  judge(@rule, pair)
}

// Returns whether the pair showed an open condition.
fn Round.answer_with(edit self, pair: Pair) -> Bool {
  :counts(condition) = judge(@rule, pair) else return false
  at = @questions.find(Question { condition }) else return false
  @add_rows(pair)
  proof one_pair_shows(@rows.numbers.keys(), @rule, pair, condition)
  @questions[at].answer = pair
  true
}

pub fn Round.first_open(self) -> Condition? {
  @questions.first_where(question => question.answer is none)?.condition
}

// What "finished" means in a claim. `is_finished` is the code that works it out.
spec fn Round.has_every_answer(self) -> Bool {
  every question in @questions { question.answer is not none }
}

pub fn Round.is_finished(self) -> Bool {
  claim result == @has_every_answer()

  @first_open() is none
}

// The cases in the order of their rows.
pub fn Round.test_set(self) -> List<Case> { @rows.numbers.keys() }

// Once the round is finished, a valid pair adds whichever of its cases the set lacks.
pub fn Round.add(edit self, pair: Pair) {
  claim identical(self, Round { ..old self, rows: @rows })
  spec is_added = (old self).is_finished()
    and any condition: Condition { isolates(old @rule, pair, condition) }
  claim is_added or identical(self, old self)
  claim every case: Case {
    @rows.numbers.has(case)
      == ((old @rows).numbers.has(case)
        or (is_added and (case == pair.first or case == pair.second)))
  }

  if @is_finished() and judge(@rule, pair) is :counts(_) { @add_rows(pair) }
}

fn Round.add_rows(edit self, pair: Pair) {
  claim identical(self, Round { ..old self, rows: @rows })
  claim every case: Case {
    @rows.numbers.has(case)
      == ((old @rows).numbers.has(case) or case == pair.first or case == pair.second)
  }

  @rows.add(pair.first)
  @rows.add(pair.second)
  proof more_cases_show_as_much((old @rows).numbers.keys(), @rows.numbers.keys(), @rule)
}

spec fn Round.rows_without(self, case: Case) -> [Case] {
  @rows.numbers.keys().filter(other => other != case)
}

// The conditions that would lose their last pair if this case left the set.
pub fn Round.needing(self, case: Case) -> List<Condition> {
  claim every condition: Condition {
    result.has(condition)
      == (condition < @count
        and shows(@rows.numbers.keys(), @rule, condition)
        and not shows(@rows_without(case), @rule, condition))
  }

  test_set = @test_set()
  rest = test_set.filter(other => other != case)
  conditions(@count).filter(condition => {
    find_pair_among(test_set, @rule, condition) is not none
      and find_pair_among(rest, @rule, condition) is none
  })
}

// Whether she may try to drop the case, which she can't do to a colleague's.
pub fn Round.offers_drop(self, case: Case) -> Bool { @is_finished() and not @inherited.has(case) }

// Whether the round is finished, and the set would still do without this case.
pub spec fn Round.can_spare(self, case: Case) -> Bool {
  @has_every_answer() and @accepts(@rows_without(case))
}

pub fn Round.can_drop(self, case: Case) -> Bool {
  claim if @covers_rule { result == @can_spare(case) }
  claim if result {
    every question in @questions { shows(@rows_without(case), @rule, question.condition) }
  }

  spec rest = @rows_without(case)
  proof if @covers_rule { questions_are_enough(self, rest) }
  if not @offers_drop(case) or not @needing(case).is_empty() { return false }
  prove every question in @questions { shows(rest, @rule, question.condition) }
  true
}

// Takes one of her own cases out of a finished set, unless it's needed.
pub fn Round.drop(edit self, case: Case) {
  claim @questions == old @questions

  // The case goes just when the rest would do, and no other case ever does.
  spec can_go = (old self).is_finished() and (old self).accepts((old self).rows_without(case))
  claim every other: Case {
    if @covers_rule or other != case or not (old @rows).numbers.has(case) {
      @rows.numbers.has(other)
        == ((old @rows).numbers.has(other) and not (other == case and can_go))
    }
  }

  claim if @fits_bench() and can_go { @is_counted_rightly(old self) }
  claim if @covers_rule { can_go or identical(self, old self) }
  claim @rows.numbers.size <= (old @rows).numbers.size
  claim (@advice is :unasked) == (old @advice is :unasked)

  spec rest = @rows_without(case)
  if not @can_drop(case) { return }
  prove every question in @questions { shows(rest, @rule, question.condition) }
  @rows.remove(case)
  proof more_cases_show_as_much(rest, @rows.numbers.keys(), @rule)
  @note_if_lean()
}

// A pair's *rivals* are the rows that it could take the place of. The round is finished, the pair
// is valid and in the set, and a rival is any other row that's marked with its condition.
pub spec fn Round.is_rival(self, case: Case, pair: Pair) -> Bool {
  @has_every_answer()
    and @rows.numbers.has(pair.first)
    and @rows.numbers.has(pair.second)
    and @rows.numbers.has(case)
    and case != pair.first
    and case != pair.second
    and any condition in 0..@count {
      isolates(@rule, pair, condition) and any second in @rows.numbers.keys() {
        isolates(@rule, Pair { first: case, second }, condition)
      }
    }
}

// The cases that she could swap out for this pair, in the order of their rows.
pub fn Round.rivals_of(self, pair: Pair) -> List<Case> {
  claim every case: Case { result.has(case) == @is_rival(case, pair) }

  :counts(condition) = judge(@rule, pair) else return []
  test_set = @test_set()
  if not @is_finished() or not pair.is_in(test_set) { return [] }
  prove every other: Condition { isolates(@rule, pair, other) == (other == condition) }
  prove not @is_open(condition)
  var rivals = List<Case>()
  for at, case in test_set {
    invariant every other: Case {
      rivals.has(other) == (test_set[..at].has(other) and @is_rival(other, pair))
    }

    if not pair.has(case) and @shown_by(case).has(condition) { rivals.push(case) }
  }

  rivals
}

// Drops each of the pair's rivals that can go, and returns the numbers of the rows that went.
pub fn Round.use_only(edit self, pair: Pair) -> List<Int> {
  claim @questions == old @questions

  // Only a rival goes, so her pair stays, and so does each row that isn't marked with its
  // condition.
  claim every case: Case {
    (old self).is_rival(case, pair) or @rows.numbers.has(case) == (old @rows).numbers.has(case)
  }

  // A rival stays only if the set wouldn't do without it.
  claim every case: Case {
    if @covers_rule and (old self).is_rival(case, pair) and @rows.numbers.has(case) {
      not @accepts(@rows_without(case))
    }
  }

  // If any rival can be spared, a row goes.
  claim if @covers_rule and any case: Case {
    (old self).is_rival(case, pair) and (old self).can_spare(case)
  } {
    any case: Case {
      (old @rows).numbers.has(case) and not @rows.numbers.has(case)
    }
  }

  // Just the rows that went are named.
  claim every number: Int {
    result.has(number) == any case: Case {
      (old @rows).numbers.get(case) == number and not @rows.numbers.has(case)
    }
  }

  // It isn't help, and the rule counts as lean as it would after any drop.
  claim (@advice is :unasked) == (old @advice is :unasked)
  claim if (old self).fits_bench() and not result.is_empty() { @is_counted_rightly(old self) }

  // They're listed first, since a row loses its mark when its partner goes.
  (before, rivals) = (copy self, @rivals_of(pair))
  for at, rival in rivals {
    invariant every case: Case {
      if @rows.numbers.has(case) {
        before.rows.numbers.has(case)
      } else {
        rivals.has(case) or not before.rows.numbers.has(case)
      }
    }

    invariant every case in rivals[..at] {
      if @covers_rule and @rows.numbers.has(case) { not @accepts(@rows_without(case)) }
    }

    invariant if before.fits_bench() { identical(self, before) or @is_counted_rightly(before) }

    spec earlier = self
    @drop(rival)

    // A row that had to stay can't be freed by a later drop, so one press is enough.
    prove every case: Case {
      if @accepts(@rows_without(case)) { earlier.accepts(earlier.rows_without(case)) }
    } by {
      needed_case_stays_needed(earlier, self, case)
    }
  }

  // If no row went, any that could be spared still can.
  prove every case: Case {
    if before.accepts(before.rows_without(case)) and every other: Case {
      @rows.numbers.has(other) or not before.rows.numbers.has(other)
    } {
      @accepts(@rows_without(case))
    }
  } by {
    needed_case_stays_needed(self, before, case)
  }

  before.rows.missing_from(@rows)
}

proof fn needed_case_stays_needed(earlier: Round, later: Round, case: Case) {
  require later.rule == earlier.rule, later.inherited == earlier.inherited
  require every other: Case {
    earlier.rows.numbers.has(other) or not later.rows.numbers.has(other)
  }

  claim if later.accepts(later.rows_without(case)) { earlier.accepts(earlier.rows_without(case)) }

  more_cases_show_as_much(later.rows_without(case), earlier.rows_without(case), earlier.rule)
}

spec fn Round.rows_among(self, test_set: [Case]) -> Int {
  test_set.count(case => @rows.numbers.has(case))
}

// A lean set that keeps as many of her rows as any does. There's none until the round is finished.
pub fn Round.smallest_set(self) -> List<Case>? {
  claim (result is none) == not @is_finished()
  claim if @covers_rule and result is some(smallest) {
    @accepts(smallest) and smallest.all_distinct(case => case) and @takes_at_least(smallest.size)
  }

  claim if result is some(smallest) {
    smallest.size <= @rows.numbers.size and every other_set: List<Case> {
      if @accepts(other_set)
          and other_set.size == smallest.size
          and every case in other_set { case.fits(@count) } {
        @rows_among(other_set) <= @rows_among(smallest)
      }
    }
  }

  // Each case that she lacks is one of a valid pair, so she can add it.
  claim if result is some(smallest) {
    every case in smallest { @rows.numbers.has(case) or @has_partner(case) }
  }

  if not @is_finished() { return none }

  (choices, present) = (@choices(), @test_set())
  smallest = smallest_holding(@inherited, choices, present)
  proof if @covers_rule { finished_set_is_complete(self) }
  prove every other_set: List<Case> {
    other_set.count(case => not present.has(case)) == other_set.size - @rows_among(other_set)
  }

  smallest
}

// The valid pairs for each question. A set that has one of each is complete.
fn Round.choices(self) -> List<List<Pair>> {
  claim every set: List<Case> {
    if @covers_rule and holds(set, @inherited, result) { @accepts(set) }
  }

  claim every set: List<Case> {
    if @accepts(set) and every case in set { case.fits(@count) } { holds(set, @inherited, result) }
  }

  claim every case: Case {
    if is_among(case, result) { @has_partner(case) }
  }

  var choices = List<List<Pair>>()
  for at, question in @questions {
    invariant choices.size == at and every done in 0..at {
      are_pairs_for(choices[done], @rule, @count, @questions[done].condition)
    }

    choices.push(valid_pairs(@rule, @count, question.condition))
  }

  prove every set: List<Case> {
    if @covers_rule and holds(set, @inherited, choices) { @accepts(set) }
  } by {
    prove every at, question in @questions { shows(set, @rule, question.condition) } by {
      if choices[at].first_where(pair => pair.is_in(set)) is some(pair) {
        one_pair_shows(set, @rule, pair, question.condition)
      }
    }

    questions_are_enough(self, set)
  }

  prove every set: List<Case> {
    if @accepts(set) and every case in set { case.fits(@count) } { holds(set, @inherited, choices) }
  } by {
    prove every at, pairs in choices {
      any pair in pairs { pair.is_in(set) }
    } by {
      prove shows(set, @rule, @questions[at].condition)
    }
  }

  choices
}

spec fn Round.has_partner(self, case: Case) -> Bool {
  any pair: Pair {
    pair.fits(@count)
      and (case == pair.first or case == pair.second)
      and any condition: Condition { isolates(@rule, pair, condition) }
  }
}

// The fewest cases, if the round is finished and its set has more.
pub fn Round.fewer_cases(self) -> Int? {
  claim if @fits_bench() { (result is none) == (not @is_finished() or @is_lean()) }
  claim if @covers_rule and result is some(fewest) {
    @takes_at_least(fewest)
      and any smallest: List<Case> { @accepts(smallest) and smallest.size == fewest }
  }

  smallest = try @smallest_set()
  if smallest.size < @rows.numbers.size { smallest.size } else { none }
}

fn Round.note_if_lean(edit self) {
  claim identical(self, Round { ..old self, counts_as_lean: @counts_as_lean, advice: @advice })
  claim (@advice is :unasked) == (old @advice is :unasked)
  claim if @fits_bench() { @is_counted_rightly(old self) }

  if not @is_finished() or @fewer_cases() is not none { return }
  if @advice is :unasked { @counts_as_lean = true } else { @advice = :put_away }
}

pub fn Round.ask_for_smallest(edit self) {
  claim identical(self, Round { ..old self, advice: @advice })

  if @fewer_cases() is not none { @advice = :in_view }
}

pub type Standing = open | answered(Pair) | inherited(Pair) | impossible

pub fn Round.standing(self, condition: Condition) -> Standing {
  // She's told that a condition can't be shown just when that's so.
  claim if @covers_rule {
    (result is :impossible) == not can_be_shown(@rule, condition)
  } by {
    truth_table_is_enough(@rule, @count, condition)
  }

  claim (result is :open) == @is_open(condition)

  if @questions.first_where(question => question.condition == condition) is some(question) {
    return if question.answer is some(pair) { :answered(pair) } else { :open }
  }

  :inherited(find_pair_among(@inherited, @rule, condition) else return :impossible)
}

// The conditions for which the test set has this case's valid partner. An open one is left out,
// since picking out its pair is her job.
pub fn Round.shown_by(self, case: Case) -> List<Condition> {
  claim every condition in 0..@count {
    result.has(condition)
      == (not @is_open(condition)
        and any second in @test_set() { isolates(@rule, Pair { first: case, second }, condition) })
  }

  prove every condition: Condition {
    every second: Case {
      differs_only_in(Pair { first: case, second }, condition)
        == (second == case.flipped(condition))
    }
  } by {
    has_one_partner(case, condition)
  }

  test_set = @test_set()
  @could_show(case).filter(it => not @is_open(it) and test_set.has(case.flipped(it)))
}

// The conditions that would change this case's outcome if they alone were flipped.
pub fn Round.could_show(self, case: Case) -> List<Condition> {
  claim every condition in 0..@count {
    result.has(condition) == isolates(@rule, Pair.flipping(case, condition), condition)
  }

  conditions(@count).filter(condition => judge(@rule, Pair.flipping(case, condition)) is :counts(_))
}

// A saved round is played again as it's read, so no saved text can break the claims above. A save
// from before rows kept their numbers has no `rows`, and gets them in the order of its answers.
pub data SavedRound {
  rule: Rule,
  count: ConditionCount,
  inherited: List<Case>,
  answers: List<Pair>,
  rows: Rows? = none,
  counts_as_lean: Bool = false,
  advice: Advice = :unasked,
}

pub Round is StandIn {
  fn stand_in(self) -> SavedRound {
    answers = @questions.filter_map(question => question.answer)
    SavedRound {
      rule: @rule,
      count: @count,
      inherited: @inherited,
      answers,
      rows: @rows,
      counts_as_lean: @counts_as_lean,
      advice: @advice,
    }
  }

  fn from_stand_in(take saved: SavedRound) -> Round? {
    var round = Round.unanswered(saved.count, saved.rule, saved.inherited)
    for pair in saved.answers { _ = round.answer_with(pair) }
    rows = saved.rows else {
      round.note_if_lean()
      return round
    }

    if not round.can_have(rows.numbers.keys()) { return none }
    Round { ..round, rows, counts_as_lean: saved.counts_as_lean, advice: saved.advice }
  }
}

// Whether a set has the colleague's rows, and a pair for each condition that she has shown.
fn Round.can_have(self, test_set: [Case]) -> Bool {
  @inherited.all(case => test_set.has(case)) and @questions.all(question => {
    question.answer is none or find_pair_among(test_set, @rule, question.condition) is not none
  })
}
