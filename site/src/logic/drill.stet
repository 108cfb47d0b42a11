// The whole drill: it deals exercises, keeps the score, and learns from the trainee's misses.
import json { Json }
import random
import ./blame { blame }
import ./cases { Case, Condition }
import ./colleague { unfinished_set }
import ./exercise { Exercise }
import ./nesting { Nesting, nestings_around }
import ./pairs { isolates, misses }
import ./round { Round, earns_point, open_is_written }
import ./rule { Rule, times_written }
import ./stages { Stage, rounds_per_stage }
import ./systems { System }
import ./writer { write_new_rule }
import ./watch_list { Trap, WatchList }

// What the page calls "Rule 2" is the round whose `round_number` is 2, and its "Nestings that
// fooled you" are the `watch_list`.
pub type Drill {
  pub readonly seed: u32,
  pub exercise: Exercise,
  pub readonly stage: Stage = :idle,
  pub readonly round_number: Int = 1,
  pub readonly finished: Map<Stage, Int> = Map(),
  pub readonly watch_list: WatchList = WatchList {},
  pub readonly points: Int = 0,
  pub readonly first_tries: Int = 0,
  earlier_lean_sets: Int = 0,
}
  // Only a run changes the score, or what's on the list and how near it is to being cleared.
  claim every pub method except [run] {
    @points == old @points and @watch_list.has_progress_of(old @watch_list)
  }
  claim every method except [go_on, start_round] { @earlier_lean_sets == old @earlier_lean_sets }

pub Drill is Json

pub fn Drill.new(seed: u32) -> Drill { Drill { seed, exercise: deal(seed, 1, :idle, 0, none) } }

// Tells the rule in hand from any other. The seed counts, since starting over numbers the rules
// from 1 again, and may deal the same one.
pub fn Drill.rule_key(self) -> Text { "{@seed} {@round_number} {@exercise.round.rule}" }

pub fn Drill.finished_in(self, stage: Stage) -> Int { @finished.get(stage) else 0 }

// The rule in hand has one flag, which is added to the others as she leaves, so none counts twice.
pub fn Drill.lean_sets(self) -> Int { @earlier_lean_sets + Int(@exercise.round.counts_as_lean) }

pub fn Drill.is_course_complete(self) -> Bool {
  Stage.all.all(stage => stage is :cruise or @finished_in(stage) >= rounds_per_stage)
}

// Whether the bench shows an open condition through this nesting, at the first try and with no
// hint.
spec fn is_clean_pass(exercise: Exercise, nesting: Nesting) -> Bool {
  any condition: Condition {
    exercise.round.is_open(condition)
      and isolates(exercise.round.rule, exercise.bench, condition)
      and is_first_try_through(exercise, condition, nesting)
  }
}

spec fn is_first_try_through(exercise: Exercise, condition: Condition, nesting: Nesting) -> Bool {
  not exercise.stumbled.has(condition)
    and not exercise.hinted.has(condition)
    and times_written(exercise.round.rule, condition) <= 1
    and nestings_around(exercise.round.rule, condition).has(nesting)
}

// Whether the bench has a miss on this open condition, which she hasn't just run.
spec fn is_new_miss(exercise: Exercise, condition: Condition) -> Bool {
  exercise.current_run() is none
    and exercise.round.is_open(condition)
    and misses(exercise.round.rule, exercise.bench, condition)
}

// Whether the bench has such a miss, whose first blamed mask is at this nesting.
spec fn is_fooled_by(exercise: Exercise, nesting: Nesting) -> Bool {
  any condition: Condition {
    is_new_miss(exercise, condition)
      and blame(exercise.round.rule, exercise.bench, condition).stop is :mask(mask, _)
      and Nesting.at(mask) == nesting
  }
}

// Whether the list has the bench's miss, if that's a new one on an open condition. It's listed
// under its first blamed mask's nesting, and only a repeated condition's can be put down to
// anything else.
spec fn has_listed_miss(list: WatchList, exercise: Exercise, round_number: Int) -> Bool {
  rule = exercise.round.rule
  every condition: Condition {
    if is_new_miss(exercise, condition) {
      match blame(rule, exercise.bench, condition).stop {
        :mask(mask, _) => list.was_missed(Nesting.at(mask), round_number)
        else => times_written(rule, condition) > 1
      }
    }
  }
}

// What running the bench may do to a nesting that's on the list. Only a clean pass brings it nearer
// to being cleared. It gains a miss, and loses its passes, only if it has just fooled her.
spec fn is_fair_change(was: Trap, now: Trap, exercise: Exercise, round_number: Int) -> Bool {
  if is_clean_pass(exercise, was.nesting) { return now == was.after_clean_pass(round_number) }
  now == was or (is_fooled_by(exercise, was.nesting) and now.is_one_miss_after(was, round_number))
}

// Runs the two cases that are on the bench.
pub fn Drill.run(edit self) {
  spec before = old @exercise

  // The score doesn't depend on which valid pair it is, or on any earlier miss or hint.
  claim @points == old @points + if earns_point(before.round, before.bench) { 1 } else { 0 }

  // Her miss is listed. No nesting leaves the list, and none joins it unless it has fooled her.
  claim has_listed_miss(@watch_list, before, @round_number)
  claim every at, was in old @watch_list.traps {
    @watch_list.traps.get(at) is some(now) and is_fair_change(was, now, before, @round_number)
  }

  claim every at, now in @watch_list.traps {
    at < old @watch_list.traps.size or is_fooled_by(before, now.nesting)
  }

  // A run never lowers the count of lean sets, and one in a finished rule changes no score.
  claim @lean_sets() >= (old self).lean_sets()
  claim if before.round.is_finished() { identical(self, Drill { ..old self, exercise: @exercise }) }

  run = @exercise.run() else return
  if not run.was_open { return }
  match run.verdict {
    :counts(condition) => @credit(condition)
    :same_outcome(condition) => {
      proof open_is_written(before.round, condition)
      :mask(mask, _) = blame(@exercise.round.rule, run.pair, condition).stop else return
      @watch_list.record_miss(Nesting.at(mask), @round_number)
    }
    :identical_cases | :several_differ => {}
  }
}

fn Drill.credit(edit self, condition: Condition) {
  claim @points == old @points + 1 and @round_number == old @round_number
  claim every at, was in old @watch_list.traps {
    if is_first_try_through(old @exercise, condition, was.nesting) {
      @watch_list.traps.get(at) == was.after_clean_pass(@round_number)
    } else {
      @watch_list.traps.get(at) == was
    }
  }

  @points += 1
  if @exercise.round.is_finished() { @finished.get_or_insert(@stage, 0) += 1 }
  if @exercise.stumbled.has(condition) { return }
  @first_tries += 1

  // A repeated condition can be shown while one of its nestings is masking it.
  if @exercise.round.rule.repeats(condition) { return }
  @watch_list.record_pass(nestings_around(@exercise.round.rule, condition), @round_number)
}

// The stage of the round that follows this one, once it's finished.
pub fn Drill.next_stage(self) -> Stage {
  if @finished_in(@stage) % rounds_per_stage == 0 { @stage.next() } else { @stage }
}

// Goes on from a checked review to the bench, or from a success to the next condition or rule.
pub fn Drill.go_on(edit self) {
  // It never takes away a rule that she hasn't finished.
  claim (old @exercise.round).is_finished() or @exercise.round == old @exercise.round
  claim @lean_sets() == (old self).lean_sets()

  @exercise.finish_review()
  if @exercise.round.is_open(@exercise.focus) { return }
  if @exercise.round.first_open() is some(next) {
    @exercise.turn_to(next)
  } else {
    @start_round(@next_stage())
  }
}

pub fn Drill.start_round(edit self, stage: Stage) {
  // While any nesting is due, one of those is what the new rule is to be built around.
  claim match @exercise.returning {
    some(nesting) => (old @watch_list).is_due(nesting)
    none => every trap in old @watch_list.traps { not trap.needs_a_pass() }
  }

  // She can't do the new rule from memory. It isn't the last one, or one that she knows its nesting
  // from.
  spec left = old @exercise.round.rule
  claim @exercise.round.rule != left
  claim every trap in @watch_list.traps {
    trap.nesting != @exercise.returning or not trap.known_rules.has(@exercise.round.rule)
  }

  claim @watch_list.has_noted(left, old @round_number, old @watch_list)

  // The rule that she leaves isn't counted again, and the new one isn't counted yet.
  claim @lean_sets() == (old self).lean_sets() and not @exercise.round.counts_as_lean

  @watch_list.leave_rule(@exercise.round.rule, @round_number)
  @earlier_lean_sets = @lean_sets()
  @stage = stage
  @round_number += 1
  returning = @watch_list.deal(@round_number)
  known = @watch_list.known_rules(returning) + [@exercise.round.rule]

  // A rule holds other nestings too, and any that's due could be passed from memory.
  familiar = @watch_list.traps.filter(it => not it.is_cleared()).flat_map(it => it.known_rules)
  @exercise = deal(
    @seed,
    @round_number,
    stage,
    @finished_in(stage),
    returning,
    known: known,
    familiar: familiar,
  )
}

fn deal(
  seed: u32,
  number: Int,
  stage: Stage,
  finished: Int,
  returning: Nesting?,
  known: [Rule] = [],
  familiar: [Rule] = [],
) -> Exercise {
  var rng = random.stream(seed, number)
  plan = stage.plan(finished, edit rng)
  written = write_new_rule(edit rng, plan.style, returning, known, familiar: familiar)

  var inherited = List<Case>()
  if plan.is_handover {
    // The colleague mustn't have done the returning nesting for her.
    choices = if returning is some(nesting) {
      written.conditions_in(nesting)
    } else {
      written.isolable()
    }

    left_out = rng.choice(choices) else panic("a written rule has something to ask")
    inherited = unfinished_set(edit rng, written, left_out)
  }

  system = System.all[(seed + number).floor_mod(System.all.size)]
  Exercise(system, Round(written.rule, inherited), returning: returning)
}
