// Compares drops, swaps, advice and the count of lean sets with a plain model.
import json
import random
import ./cases { Case, Condition, all_cases }
import ./drill { Drill }
import ./exercise { Exercise }
import ./helpers { is_valid, run_on }
import ./pairs { Pair }
import ./plain_search { is_complete, lean_sets }
import ./round { Round }
import ./writer { Style, write_rule }

// README.md's rules for a finished set, kept as plainly as possible.
type Model {
  round: Round,
  fewest: Int,
  rows: List<(Case, Int)>,
  numbers_used: Int,
  has_asked: Bool = false,
  sees_advice: Bool = false,
  is_counted: Bool = false,
  last_run: Pair,
  swapped_out: List<Int>? = none,
}

// A run's `flips` are the conditions that differ. `drop` picks any number that has been used.
type Trim =
  | run(row: u8, flips: List<u8>)
  | run_valid(choice: u8)
  | run_again
  | drop(choice: u8)
  | ask
  | use_only

type Trims = List<Trim> where it.size <= 30

fn Model.run(edit self, pair: Pair) {
  (@last_run, @swapped_out) = (pair, none)
  if not is_valid(@round.rule, pair) { return }
  for case in [pair.first, pair.second] {
    if @rows.any(row => row.0 == case) { continue }
    @numbers_used += 1
    @rows.push((case, @numbers_used))
  }
}

fn Model.drop(edit self, number: Int) {
  @swapped_out = none
  rest = @rows.filter(row => row.1 != number or @round.inherited.has(row.0))
  if is_complete(rest.map(row => row.0), @round.rule) { @rows = rest }
}

// The condition that the button is offered for, and the other rows that are marked with it. It's
// offered only if one of those would go.
fn Model.offer(self) -> (Condition, List<Int>)? {
  (first, second) = (@last_run.first, @last_run.second)
  cases = @rows.map(row => row.0)
  if not is_valid(@round.rule, @last_run) or not cases.has(first) or not cases.has(second) {
    return none
  }

  condition = @last_run.differences()[0]
  others = @rows.filter(((case, _)) => {
    pair = Pair.flipping(case, condition)
    case != first and case != second and cases.has(pair.second) and is_valid(@round.rule, pair)
  })

  var after = copy self
  for (_, number) in others { after.drop(number) }
  if after.rows == @rows { none } else { (condition, others.map(row => row.1)) }
}

fn Model.use_only(edit self) {
  (_, others) = @offer() else return
  before = @rows.map(row => row.1)
  for number in others { @drop(number) }
  @swapped_out = before.filter(number => not @rows.any(row => row.1 == number))
}

fn Model.settle(edit self) {
  if @rows.size > @fewest { return }
  @sees_advice = false
  if not @has_asked { @is_counted = true }
}

fn trim(edit drill: Drill, edit model: Model, step: Trim) {
  (rule, count) = (copy model.round.rule, model.round.count)
  table = all_cases(count)
  var pair = copy drill.exercise.bench
  match step {
    :run(row, flips) => {
      pair = Pair { first: table[row % table.size], second: table[row % table.size] }
      for flip in flips.first_items(2) { pair.second = pair.second.flipped(flip % count) }
    }
    :run_valid(choice) => {
      pairs = table
        .flat_map(first => table.map(second => Pair { first, second }))
        .filter(it => is_valid(rule, it))
      pair = pairs[choice % pairs.size]
    }
    :run_again => {}
    :drop(choice) => {
      number = 1 + choice % model.numbers_used
      drill.exercise.drop_row(number)
      return model.drop(number)
    }
    :ask => {
      drill.exercise.ask_for_smallest()
      if model.rows.size > model.fewest { (model.has_asked, model.sees_advice) = (true, true) }
      return
    }
    :use_only => {
      drill.exercise.use_only(pair)
      return model.use_only()
    }
  }

  run_on(edit drill, pair)
  model.run(pair)
}

test "any trimming agrees with a plain model, and changes nothing else in the drill" (
  seed: u32,
  has_repeat: Bool,
  is_handover: Bool,
  steps: Trims,
) {
  set_time_limit(2m)
  var rng = random.new(seed), drill = Drill(seed)
  rule = write_rule(edit rng, Style { count: 3, has_repeat }, none).rule
  inherited = rng.sample(all_cases(3), if is_handover { 2 } else { 0 })
  drill.exercise = Exercise(:oil, Round(rule, inherited))

  // Her misses on the way put nestings on the list.
  while drill.exercise.round.first_open() is some(condition) {
    run_on(edit drill, Pair.flipping(all_cases(3)[rng.below(8)], condition))
  }

  before = copy drill
  round = before.exercise.round
  rows = round.rows.numbers.map((case, number) => (case, number))
  (fewest, last_run) = (lean_sets(round)[0].size, before.exercise.bench)
  var model = Model { round, fewest, rows, numbers_used: rows.size, last_run }
  model.settle()
  for step in steps {
    trim(edit drill, edit model, step)
    model.settle()
    drill = json.decode<Drill>(json.encode(drill))

    now = drill.exercise.round
    expect now.rows.numbers.map((case, number) => (case, number)) == model.rows
    expect (now.fewer_cases() else model.rows.size) == model.fewest
    expect (now.advice is :in_view) == model.sees_advice
    expect drill.exercise.swap_on_offer() == model.offer()?.0
    swapped_out = if drill.exercise.last_drop is :swapped(numbers) { some(numbers) } else { none }
    expect swapped_out == model.swapped_out
    expect drill.lean_sets() == Int(model.is_counted) and now.questions == round.questions
    expect drill.points == before.points and drill.first_tries == before.first_tries
    expect drill.watch_list == before.watch_list and drill.finished == before.finished
  }

  drill.go_on()
  expect drill.lean_sets() == Int(model.is_counted)
}
