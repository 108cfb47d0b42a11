// One rule, the conditions that are asked about it, and the credit for showing them. The page calls
// a whole round a rule, as in "Next rule". The parts under round/ trim its test set, and save it.
part round/drops, round/lean, round/saving, round/shows, round/swap

import ./cases { Case, Condition, ConditionCount, conditions }
import ./coverage {
  can_be_shown, covers, has_pair, is_complete, more_cases_show_as_much, one_pair_shows, shows,
  truth_table_is_enough,
}
import ./pairs {
  Pair, Verdict, are_pairs_for, differs_only_in, find_pair, find_pair_among, has_one_partner,
  isolates, judge, valid_pairs,
}
import ./rows { Rows }
import ./rule { Rule, only_its_conditions_matter, times_written }
import ./smallest { holds, is_among, smallest_holding }

// `answer` is the pair by which the trainee showed the condition, once she has.
pub data Question { condition: Condition, answer: Pair? = none }

// `inherited` is someone else's test set, and is empty in a round that starts from nothing.
// `covers_rule` is false only in a damaged save, which Exercise refuses. It's a field because the
// claims that test a save can't recurse. `counts_as_lean` says whether the rule is among her lean
// sets, whatever she has added since.
pub type Round {
  pub readonly rule: Rule,
  pub readonly count: ConditionCount,
  pub readonly covers_rule: Bool,
  pub readonly inherited: List<Case>,
  pub readonly questions: List<Question>,
  pub readonly rows: Rows,
  pub readonly counts_as_lean: Bool = false,
  pub readonly advice: Advice = :unasked,
}
  claim @covers_rule == covers(@count, @rule)
  // Every condition that's asked about has a pair that the switches can be set to.
  claim every question in @questions { has_pair(@rule, @count, question.condition) }
  // Every condition that has a pair is asked about, unless the inherited set shows it.
  claim every condition in 0..@count {
    if has_pair(@rule, @count, condition) and not shows(@inherited, @rule, condition) {
      any question in @questions { question.condition == condition }
    }
  }
  // None is asked about twice, so none can earn two points.
  claim every later in 0..@questions.size {
    every earlier in 0..later { @questions[earlier].condition != @questions[later].condition }
  }
  // Only a pair that counts is ever taken as an answer.
  claim every question in @questions {
    if question.answer is some(pair) { isolates(@rule, pair, question.condition) }
  }
  // The set keeps the colleague's rows, and a pair for each condition that she has shown.
  claim every case in @inherited { @rows.numbers.has(case) }
  claim every question in @questions {
    question.answer is none or shows(@rows.numbers.keys(), @rule, question.condition)
  }
  // Once a rule counts as lean it always does, and once she has asked for help it can't begin to.
  claim every method {
    if old @counts_as_lean or old @advice != :unasked { @counts_as_lean == old @counts_as_lean }
  }
  claim every method { old @advice == :unasked or @advice != :unasked }

pub fn Round.is_open(self, condition: Condition) -> Bool { @questions.has(Question { condition }) }

pub fn Round.points(self) -> Int { @questions.count(question => question.answer is not none) }

// Whichever pair shows an open condition earns a point, and nothing else does.
pub spec fn earns_point(round: Round, pair: Pair) -> Bool {
  any condition: Condition {
    round.is_open(condition) and isolates(round.rule, pair, condition)
  }
}

pub fn Round.submit(edit self, pair: Pair) -> Verdict {
  spec earns = earns_point(old self, pair)
  claim @points() == (old self).points() + if earns { 1 } else { 0 }

  // Once a condition is shown, no pair earns its point again.
  claim every condition: Condition {
    if isolates(@rule, pair, condition) { not @is_open(condition) }
  }

  // The pair that earns a point joins the set, and no other case does.
  claim every case: Case {
    @rows.numbers.has(case)
      == ((old @rows).numbers.has(case) or (earns and (case == pair.first or case == pair.second)))
  }

  // A miss takes nothing away, and no pair uses up the chance to show another condition.
  claim if not earns { identical(self, old self) }
  claim every condition: Condition {
    isolates(old @rule, pair, condition) or @is_open(condition) == (old self).is_open(condition)
  }

  // It counts as soon as her last answer makes a lean set.
  claim if earns and @fits_bench() { @is_counted_rightly(old self) }

  if @answer_with(pair) { @note_if_lean() }
  judge(@rule, pair)
}

// Returns whether the pair showed an open condition.
fn Round.answer_with(edit self, pair: Pair) -> Bool {
  :counts(condition) = judge(@rule, pair) else return false
  at = @questions.find(Question { condition }) else return false
  @add_rows(pair)
  proof one_pair_shows(@rows.numbers.keys(), @rule, pair, condition)
  @questions[at].answer = pair
  true
}

fn Round.add_rows(edit self, pair: Pair) {
  claim identical(self, Round { ..old self, rows: @rows })
  claim every case: Case {
    @rows.numbers.has(case)
      == ((old @rows).numbers.has(case) or case == pair.first or case == pair.second)
  }

  @rows.add(pair.first)
  @rows.add(pair.second)
  proof more_cases_show_as_much((old @rows).numbers.keys(), @rows.numbers.keys(), @rule)
}

pub fn Round.new(take rule: Rule, take inherited: List<Case>) -> Round {
  claim result.rule == rule and result.inherited == inherited and result.covers_rule
  claim not result.counts_as_lean

  // It asks about just those conditions that can be shown, and haven't been.
  claim every condition: Condition {
    result.is_open(condition)
      == (can_be_shown(rule, condition) and not shows(inherited, rule, condition))
  }

  count = rule.condition_count()
  prove every condition: Condition {
    can_be_shown(rule, condition) == (condition < count and has_pair(rule, count, condition))
  } by {
    truth_table_is_enough(rule, count, condition)
  }

  Round.unanswered(count, rule, inherited)
}

// Makes a round that has its questions, and no answers yet. Only the first `count` conditions are
// asked about, since a save gives its own count.
fn Round.unanswered(count: ConditionCount, take rule: Rule, take inherited: List<Case>) -> Round {
  claim result.count == count and result.rule == rule and result.inherited == inherited
  claim not result.counts_as_lean
  claim every condition: Condition {
    result.is_open(condition)
      == (condition < count
        and has_pair(rule, count, condition)
        and not shows(inherited, rule, condition))
  }

  var questions = List<Question>()
  for condition in 0..count {
    if find_pair(rule, count, condition) is none { continue }
    if find_pair_among(inherited, rule, condition) is none {
      questions.push(Question { condition })
    }
  }

  covers_rule = count == rule.condition_count()
  Round { rule, count, covers_rule, inherited, questions, rows: Rows(inherited) }
}

pub fn Round.first_open(self) -> Condition? {
  @questions.first_where(question => question.answer is none)?.condition
}

// What "finished" means in a claim. `is_finished` is the code that works it out.
spec fn Round.has_every_answer(self) -> Bool {
  every question in @questions { question.answer is not none }
}

pub fn Round.is_finished(self) -> Bool {
  claim result == @has_every_answer()

  @first_open() is none
}

// The cases in the order of their rows.
pub fn Round.test_set(self) -> List<Case> { @rows.numbers.keys() }

pub type Standing = open | answered(Pair) | inherited(Pair) | impossible

pub fn Round.standing(self, condition: Condition) -> Standing {
  // She's told that a condition can't be shown just when that's so.
  claim if @covers_rule {
    (result is :impossible) == not can_be_shown(@rule, condition)
  } by {
    truth_table_is_enough(@rule, @count, condition)
  }

  claim (result is :open) == @is_open(condition)

  if @questions.first_where(question => question.condition == condition) is some(question) {
    return if question.answer is some(pair) { :answered(pair) } else { :open }
  }

  :inherited(find_pair_among(@inherited, @rule, condition) else return :impossible)
}

pub proof fn open_is_written(round: Round, condition: Condition) {
  require round.is_open(condition)

  claim times_written(round.rule, condition) > 0

  prove every pair: Pair {
    if times_written(round.rule, condition) == 0 and differs_only_in(pair, condition) {
      not isolates(round.rule, pair, condition)
    }
  } by {
    only_its_conditions_matter(round.rule, pair.first, pair.second)
  }
}
