// One rule, the conditions that are asked about it, and the credit for showing them.
import ./cases { Case, Condition, ConditionCount, conditions }
import ./pairs {
  Pair, Verdict, differs_only_in, find_pair, find_pair_among, has_one_partner, isolates, judge,
  valid_pairs,
}
import ./rows { Rows }
import ./rule { Rule, only_its_conditions_matter, times_written }
import ./smallest { smallest_holding }

// `answer` is the pair by which the trainee showed the condition, once she has.
pub data Question { condition: Condition, answer: Pair? = none }

// Once she asks for a smallest set, it's in view until her own set is lean.
pub type Advice = unasked | in_view | put_away

// `inherited` is someone else's test set, and is empty in a round that starts from nothing.
// `covers_rule` is false only in a damaged save, which Exercise refuses. It's a field because the
// claims that test a save can't recurse. `counts_as_lean` says whether the rule is among her lean
// sets, whatever she has added since.
pub type Round {
  pub readonly rule: Rule,
  pub readonly count: ConditionCount,
  pub readonly covers_rule: Bool,
  pub readonly inherited: List<Case>,
  pub readonly questions: List<Question>,
  pub readonly rows: Rows,
  pub readonly counts_as_lean: Bool = false,
  pub readonly advice: Advice = :unasked,
}
  claim @covers_rule == covers(@count, @rule)
  // Every condition that's asked about has a pair that the switches can be set to.
  claim every question in @questions { has_pair(@rule, @count, question.condition) }
  // Every condition that has a pair is asked about, unless the inherited set shows it.
  claim every condition in 0..@count {
    if has_pair(@rule, @count, condition) and not shows(@inherited, @rule, condition) {
      any question in @questions { question.condition == condition }
    }
  }
  // None is asked about twice, so none can earn two points.
  claim every later in 0..@questions.size {
    every earlier in 0..later { @questions[earlier].condition != @questions[later].condition }
  }
  // Only a pair that counts is ever taken as an answer.
  claim every question in @questions {
    if question.answer is some(pair) { isolates(@rule, pair, question.condition) }
  }
  // The set keeps the colleague's rows, and a pair for each condition that she has shown.
  claim every case in @inherited { @rows.numbers.has(case) }
  claim every question in @questions {
    question.answer is none or shows(@rows.numbers.keys(), @rule, question.condition)
  }

// Whether the first `count` conditions include all of the rule's, and stop at its last.
spec fn covers(count: ConditionCount, rule: Rule) -> Bool {
  (count == 1 or times_written(rule, count - 1) > 0)
    and every condition: Condition { times_written(rule, condition) == 0 or condition < count }
}

spec fn has_pair(rule: Rule, count: ConditionCount, condition: Condition) -> Bool {
  any pair: Pair { pair.fits(count) and isolates(rule, pair, condition) }
}

// Whether any two cases at all show the condition, however many switches they take.
spec fn can_be_shown(rule: Rule, condition: Condition) -> Bool {
  any pair: Pair { isolates(rule, pair, condition) }
}

// A pair still counts with the switches that the rule doesn't have turned off.
proof fn truth_table_is_enough(rule: Rule, count: ConditionCount, condition: Condition) {
  require every other: Condition { times_written(rule, other) == 0 or other < count }

  claim can_be_shown(rule, condition) == (condition < count and has_pair(rule, count, condition))

  prove every pair: Pair {
    if isolates(rule, pair, condition) { condition < count and has_pair(rule, count, condition) }
  } by {
    spec small = Pair { first: cut_to(pair.first, count), second: cut_to(pair.second, count) }
    only_its_conditions_matter(rule, pair.first, small.first)
    only_its_conditions_matter(rule, pair.second, small.second)
    if condition >= count { only_its_conditions_matter(rule, pair.first, pair.second) }
    prove small.fits(count) and isolates(rule, small, condition)
  }
}

spec fn cut_to(case: Case, count: ConditionCount) -> Case {
  claim result.fits(count)
  claim every condition: Condition {
    result.is_on(condition) == (condition < count and case.is_on(condition))
  }

  Case { switches: case.switches % (1 << count) }
}

spec fn shows(test_set: [Case], rule: Rule, condition: Condition) -> Bool {
  any first in test_set {
    any second in test_set { isolates(rule, Pair { first, second }, condition) }
  }
}

pub fn Round.new(take rule: Rule, take inherited: List<Case>) -> Round {
  claim result.rule == rule and result.inherited == inherited and result.covers_rule

  // It asks about just those conditions that can be shown, and haven't been.
  claim every condition: Condition {
    result.is_open(condition)
      == (can_be_shown(rule, condition) and not shows(inherited, rule, condition))
  }

  count = rule.condition_count()
  prove every condition: Condition {
    can_be_shown(rule, condition) == (condition < count and has_pair(rule, count, condition))
  } by {
    truth_table_is_enough(rule, count, condition)
  }

  Round.on_first(count, rule, inherited)
}

// A round on the rule's first `count` conditions.
fn Round.on_first(count: ConditionCount, take rule: Rule, take inherited: List<Case>) -> Round {
  claim result.count == count and result.rule == rule and result.inherited == inherited
  claim every condition: Condition {
    result.is_open(condition)
      == (condition < count
        and has_pair(rule, count, condition)
        and not shows(inherited, rule, condition))
  }

  var questions = List<Question>()
  for condition in 0..count {
    if find_pair(rule, count, condition) is none { continue }
    if find_pair_among(inherited, rule, condition) is none {
      questions.push(Question { condition })
    }
  }

  covers_rule = count == rule.condition_count()
  Round { rule, count, covers_rule, inherited, questions, rows: Rows(inherited) }
}

pub fn Round.is_open(self, condition: Condition) -> Bool { @questions.has(Question { condition }) }

pub proof fn open_is_written(round: Round, condition: Condition) {
  require round.is_open(condition)

  claim times_written(round.rule, condition) > 0

  prove every pair: Pair {
    if times_written(round.rule, condition) == 0 and differs_only_in(pair, condition) {
      not isolates(round.rule, pair, condition)
    }
  } by {
    only_its_conditions_matter(round.rule, pair.first, pair.second)
  }
}

pub fn Round.points(self) -> Int { @questions.count(question => question.answer is not none) }

// Whichever pair shows an open condition earns a point, and nothing else does.
pub spec fn earns_point(round: Round, pair: Pair) -> Bool {
  any condition: Condition {
    round.is_open(condition) and isolates(round.rule, pair, condition)
  }
}

pub fn Round.submit(edit self, pair: Pair) -> Verdict {
  spec earns = earns_point(old self, pair)
  claim @points() == (old self).points() + if earns { 1 } else { 0 }

  // Once a condition is shown, no pair earns its point again.
  claim every condition: Condition {
    if isolates(@rule, pair, condition) { not @is_open(condition) }
  }

  // The pair that earns a point joins the set, and no other case does.
  claim every case: Case {
    @rows.numbers.has(case)
      == ((old @rows).numbers.has(case) or (earns and (case == pair.first or case == pair.second)))
  }

  // A miss takes nothing away, and no pair uses up the chance to show another condition.
  claim if not earns { identical(self, old self) }
  claim every condition: Condition {
    isolates(old @rule, pair, condition) or @is_open(condition) == (old self).is_open(condition)
  }

  if @answer_with(pair) { @note_if_lean() }
  judge(@rule, pair)
}

// Returns whether the pair showed an open condition.
fn Round.answer_with(edit self, pair: Pair) -> Bool {
  :counts(condition) = judge(@rule, pair) else return false
  at = @questions.find(Question { condition }) else return false
  @rows.add(pair.first)
  @rows.add(pair.second)
  @questions[at].answer = pair
  true
}

pub fn Round.first_open(self) -> Condition? {
  @questions.first_where(question => question.answer is none)?.condition
}

pub fn Round.is_finished(self) -> Bool {
  claim result == every question in @questions { question.answer is not none }

  @first_open() is none
}

// The cases in the order of their rows.
pub fn Round.test_set(self) -> List<Case> { @rows.numbers.keys() }

// Once the round is finished, a valid pair adds whichever of its cases the set lacks.
pub fn Round.add(edit self, pair: Pair) {
  if not @is_finished() or judge(@rule, pair) is not :counts(_) { return }
  @rows.add(pair.first)
  @rows.add(pair.second)
}

// The conditions that would lose their last pair if this case left the set.
pub fn Round.needing(self, case: Case) -> List<Condition> {
  test_set = @test_set()
  rest = test_set.filter(other => other != case)
  conditions(@count).filter(condition => {
    find_pair_among(test_set, @rule, condition) is not none
      and find_pair_among(rest, @rule, condition) is none
  })
}

// Whether she may try to drop the case, which she can't do to a colleague's.
pub fn Round.offers_drop(self, case: Case) -> Bool { @is_finished() and not @inherited.has(case) }

// Takes one of her own cases out of a finished set, unless it's needed.
pub fn Round.drop(edit self, case: Case) {
  if not @offers_drop(case) or not @needing(case).is_empty() { return }
  @rows.remove(case)
  @note_if_lean()
}

// A lean set that keeps as many of her rows as any does. There's none until the round is finished.
pub fn Round.smallest_set(self) -> List<Case>? {
  if not @is_finished() { return none }

  var choices = List<List<Pair>>()
  for question in @questions { choices.push(valid_pairs(@rule, @count, question.condition)) }
  smallest_holding(@inherited, choices, @test_set())
}

// The fewest cases, if the round is finished and its set has more.
pub fn Round.fewer_cases(self) -> Int? {
  smallest = try @smallest_set()
  if smallest.size < @rows.numbers.size { smallest.size } else { none }
}

fn Round.note_if_lean(edit self) {
  if not @is_finished() or @fewer_cases() is not none { return }
  if @advice is :unasked { @counts_as_lean = true } else { @advice = :put_away }
}

pub fn Round.ask_for_smallest(edit self) {
  if @fewer_cases() is not none { @advice = :in_view }
}

pub type Standing = open | answered(Pair) | inherited(Pair) | impossible

pub fn Round.standing(self, condition: Condition) -> Standing {
  // She's told that a condition can't be shown just when that's so.
  claim if @covers_rule {
    (result is :impossible) == not can_be_shown(@rule, condition)
  } by {
    truth_table_is_enough(@rule, @count, condition)
  }

  claim (result is :open) == @is_open(condition)

  if @questions.first_where(question => question.condition == condition) is some(question) {
    return if question.answer is some(pair) { :answered(pair) } else { :open }
  }

  :inherited(find_pair_among(@inherited, @rule, condition) else return :impossible)
}

// The conditions for which the test set has this case's valid partner. An open one is left out,
// since picking out its pair is her job.
pub fn Round.shown_by(self, case: Case) -> List<Condition> {
  claim every condition in 0..@count {
    result.has(condition)
      == (not @is_open(condition)
        and any second in @test_set() { isolates(@rule, Pair { first: case, second }, condition) })
  }

  prove every condition: Condition {
    every second: Case {
      differs_only_in(Pair { first: case, second }, condition)
        == (second == case.flipped(condition))
    }
  } by {
    has_one_partner(case, condition)
  }

  test_set = @test_set()
  @could_show(case).filter(it => not @is_open(it) and test_set.has(case.flipped(it)))
}

// The conditions that would change this case's outcome if they alone were flipped.
pub fn Round.could_show(self, case: Case) -> List<Condition> {
  claim every condition in 0..@count {
    result.has(condition) == isolates(@rule, Pair.flipping(case, condition), condition)
  }

  conditions(@count).filter(condition => judge(@rule, Pair.flipping(case, condition)) is :counts(_))
}

// A saved round is played again as it's read, so no saved text can break the claims above. A save
// from before rows kept their numbers has no `rows`, and gets them in the order of its answers.
pub data SavedRound {
  rule: Rule,
  count: ConditionCount,
  inherited: List<Case>,
  answers: List<Pair>,
  rows: Rows? = none,
  counts_as_lean: Bool = false,
  advice: Advice = :unasked,
}

pub Round is StandIn {
  fn stand_in(self) -> SavedRound {
    answers = @questions.filter_map(question => question.answer)
    SavedRound {
      rule: @rule,
      count: @count,
      inherited: @inherited,
      answers,
      rows: @rows,
      counts_as_lean: @counts_as_lean,
      advice: @advice,
    }
  }

  fn from_stand_in(take saved: SavedRound) -> Round? {
    var round = Round.on_first(saved.count, saved.rule, saved.inherited)
    for pair in saved.answers { _ = round.answer_with(pair) }
    rows = saved.rows else {
      round.note_if_lean()
      return round
    }

    if not round.can_have(rows.numbers.keys()) { return none }
    Round { ..round, rows, counts_as_lean: saved.counts_as_lean, advice: saved.advice }
  }
}

// Whether a set has the colleague's rows, and a pair for each condition that she has shown.
fn Round.can_have(self, test_set: [Case]) -> Bool {
  @inherited.all(case => test_set.has(case)) and @questions.all(question => {
    question.answer is none or find_pair_among(test_set, @rule, question.condition) is not none
  })
}
