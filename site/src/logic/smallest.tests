import json
import random
import ./cases { Condition, all_cases, conditions }
import ./drill { Drill }
import ./exercise { Exercise }
import ./helpers { case_of, is_valid, rule_of, run_on }
import ./round { Round }
import ./rule { Rule }
import ./writer { Style, write_rule }

// Answers each question with any of its valid pairs.
fn finished(rule: Rule, inherited: List<Case>, seed: u32) -> Round {
  var round = Round(rule, inherited), rng = random.new(seed)
  while round.first_open() is some(condition) {
    start = rng.choice(all_cases(round.count)) else panic("a truth table has rows")
    _ = round.submit(Pair.flipping(start, condition))
  }

  round
}

// The ticket's words: it holds a valid pair for every condition that has one.
fn is_complete(test_set: [Case], rule: Rule) -> Bool {
  table = all_cases(rule.condition_count())
  conditions(rule.condition_count()).all(condition => {
    starts = table.filter(it => rule.outcome(it) != rule.outcome(it.flipped(condition)))
    starts.is_empty() or starts.any(it => test_set.has(it) and test_set.has(it.flipped(condition)))
  })
}

// Every way to add `more` of the `others` to a set.
fn extensions(start: List<Case>, others: [Case], more: Int) -> List<List<Case>> {
  if more == 0 { return [start] }
  var found = List<List<Case>>()
  for at, case in others {
    found.append(extensions(start + [case], others[at + 1..], more - 1))
  }

  found
}

// Tries every set of each size in turn.
fn lean_sets(round: Round) -> List<List<Case>> {
  others = all_cases(round.count).filter(case => not round.inherited.has(case))
  for more in 0..=others.size {
    found = extensions(round.inherited, others, more).filter(it => is_complete(it, round.rule))
    if not found.is_empty() { return found }
  }

  panic("the whole truth table is complete")
}

test "the smallest set is lean, and no lean set keeps more of her rows" (
  seed: u32,
  is_larger: Bool,
  has_repeat: Bool,
  is_handover: Bool,
) {
  set_time_limit(2m)
  var rng = random.new(seed)
  written = write_rule(edit rng, Style { count: if is_larger { 4 } else { 3 }, has_repeat }, none)
  inherited = rng.sample(all_cases(written.count), if is_handover { rng.between(1, 5) } else { 0 })
  round = finished(written.rule, inherited, seed)
  smallest = round.smallest_set() else panic("it's finished")

  lean = lean_sets(round)
  expect lean.any(it => it.size == smallest.size and it.all(case => smallest.has(case)))
  hers = round.test_set()
  expect lean.map(it => it.count(case => hers.has(case))).max()
    == smallest.count(case => hers.has(case))
}

test "six conditions that are each written once take seven cases" {
  rule = rule_of(
    each(
      "(A and B) or (C and D) or (E and G)",
      "(A or B or C) and (D or E or G)",
      "not (A or (not B and not (C or D))) and (E or not G)",
    )
  )

  smallest = finished(rule, [], u32(each(1..=3))).smallest_set() else panic("it's finished")
  expect smallest.size == 7 and is_complete(smallest, rule)
}

test "an unfinished round names no smallest set" {
  expect Round(rule_of("A and B"), [case_of("TT")]).smallest_set() is none
}

test "she can reach the smallest set from any answers, and it doesn't change on the way" (
  seed: u32,
  count: writer.RuleSize,
  has_repeat: Bool,
  is_handover: Bool,
) {
  set_time_limit(2m)
  var rng = random.new(seed)
  rule = write_rule(edit rng, Style { count, has_repeat }, none).rule
  inherited = rng.sample(all_cases(count), if is_handover { rng.between(1, 8) } else { 0 })
  var round = finished(rule, inherited, seed)
  goal = round.smallest_set() else panic("it's finished")
  for case in goal {
    if round.test_set().has(case) { continue }
    second = goal.first_where(it => is_valid(rule, Pair { first: case, second: it }))
      else panic("it has no partner")
    round.add(Pair { first: case, second })
    expect round.smallest_set() is some(now) and now.all(it => goal.has(it))
  }

  for case in round.test_set().filter(it => not goal.has(it)) {
    round.drop(case)
    expect round.smallest_set() is some(now) and now.all(it => goal.has(it))
  }

  expect round.test_set().size == goal.size and round.fewer_cases() is none

  // The page never deals a handover that has no gap.
  expect round.counts_as_lean or round.questions.is_empty()
}

// The ticket's rules for a finished set, kept as plainly as possible.
type Model {
  round: Round,
  fewest: Int,
  rows: List<(Case, Int)>,
  numbers_used: Int,
  has_asked: Bool = false,
  sees_advice: Bool = false,
  is_counted: Bool = false,
  last_run: Pair,
  swapped_out: List<Int>? = none,
}

// A run's `flips` are the conditions that differ. `drop` picks any number that has been used.
type Trim =
  | run(row: u8, flips: List<u8>)
  | run_valid(choice: u8)
  | run_again
  | drop(choice: u8)
  | ask
  | use_only

type Trims = List<Trim> where it.size <= 30

fn Model.run(edit self, pair: Pair) {
  (@last_run, @swapped_out) = (pair, none)
  if not is_valid(@round.rule, pair) { return }
  for case in [pair.first, pair.second] {
    if @rows.any(row => row.0 == case) { continue }
    @numbers_used += 1
    @rows.push((case, @numbers_used))
  }
}

fn Model.drop(edit self, number: Int) {
  @swapped_out = none
  rest = @rows.filter(row => row.1 != number or @round.inherited.has(row.0))
  if is_complete(rest.map(row => row.0), @round.rule) { @rows = rest }
}

// The condition that the button is offered for, and the other rows that are marked with it. It's
// offered only if one of those would go.
fn Model.offer(self) -> (Condition, List<Int>)? {
  (first, second) = (@last_run.first, @last_run.second)
  cases = @rows.map(row => row.0)
  if not is_valid(@round.rule, @last_run) or not cases.has(first) or not cases.has(second) {
    return none
  }

  condition = @last_run.differences()[0]
  others = @rows.filter(((case, _)) => {
    pair = Pair.flipping(case, condition)
    case != first and case != second and cases.has(pair.second) and is_valid(@round.rule, pair)
  })

  var after = copy self
  for (_, number) in others { after.drop(number) }
  if after.rows == @rows { none } else { (condition, others.map(row => row.1)) }
}

fn Model.use_only(edit self) {
  (_, others) = @offer() else return
  before = @rows.map(row => row.1)
  for number in others { @drop(number) }
  @swapped_out = before.filter(number => not @rows.any(row => row.1 == number))
}

fn Model.settle(edit self) {
  if @rows.size > @fewest { return }
  @sees_advice = false
  if not @has_asked { @is_counted = true }
}

fn trim(edit drill: Drill, edit model: Model, step: Trim) {
  (rule, count) = (copy model.round.rule, model.round.count)
  table = all_cases(count)
  var pair = copy drill.exercise.bench
  match step {
    :run(row, flips) => {
      pair = Pair { first: table[row % table.size], second: table[row % table.size] }
      for flip in flips.first_items(2) { pair.second = pair.second.flipped(flip % count) }
    }
    :run_valid(choice) => {
      pairs = table
        .flat_map(first => table.map(second => Pair { first, second }))
        .filter(it => is_valid(rule, it))
      pair = pairs[choice % pairs.size]
    }
    :run_again => {}
    :drop(choice) => {
      number = 1 + choice % model.numbers_used
      drill.exercise.drop_row(number)
      return model.drop(number)
    }
    :ask => {
      drill.exercise.ask_for_smallest()
      if model.rows.size > model.fewest { (model.has_asked, model.sees_advice) = (true, true) }
      return
    }
    :use_only => {
      drill.exercise.use_only(pair)
      return model.use_only()
    }
  }

  run_on(edit drill, pair)
  model.run(pair)
}

test "any trimming agrees with a plain model, and changes nothing else in the drill" (
  seed: u32,
  has_repeat: Bool,
  is_handover: Bool,
  steps: Trims,
) {
  set_time_limit(2m)
  var rng = random.new(seed), drill = Drill(seed)
  rule = write_rule(edit rng, Style { count: 3, has_repeat }, none).rule
  inherited = rng.sample(all_cases(3), if is_handover { 2 } else { 0 })
  drill.exercise = Exercise(:oil, Round(rule, inherited))

  // Her misses on the way put nestings on the list.
  while drill.exercise.round.first_open() is some(condition) {
    run_on(edit drill, Pair.flipping(all_cases(3)[rng.below(8)], condition))
  }

  before = copy drill
  round = before.exercise.round
  rows = round.rows.numbers.map((case, number) => (case, number))
  (fewest, last_run) = (lean_sets(round)[0].size, before.exercise.bench)
  var model = Model { round, fewest, rows, numbers_used: rows.size, last_run }
  model.settle()
  for step in steps {
    trim(edit drill, edit model, step)
    model.settle()
    drill = json.decode<Drill>(json.encode(drill))

    now = drill.exercise.round
    expect now.rows.numbers.map((case, number) => (case, number)) == model.rows
    expect (now.fewer_cases() else model.rows.size) == model.fewest
    expect (now.advice is :in_view) == model.sees_advice
    expect drill.exercise.swap_on_offer() == model.offer()?.0
    expect drill.exercise.swapped_out == model.swapped_out
    expect drill.lean_sets() == Int(model.is_counted) and now.questions == round.questions
    expect drill.points == before.points and drill.first_tries == before.first_tries
    expect drill.watch_list == before.watch_list and drill.finished == before.finished
  }

  drill.go_on()
  expect drill.lean_sets() == Int(model.is_counted)
}
