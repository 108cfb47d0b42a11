// The whole drill: it deals exercises, keeps the score, and learns from the trainee's misses.
import json { Json }
import random
import ./cases { Case, Condition }
import ./colleague { unfinished_set }
import ./exercise { Exercise }
import ./masking { masks }
import ./nesting { Nesting, nestings_around }
import ./round { Round, earns_point }
import ./rule { Rule }
import ./stages { Stage, rounds_per_stage }
import ./systems { System }
import ./writer { write_rule }
import ./watch_list { WatchList }

pub data Drill {
  seed: u32,
  exercise: Exercise,
  stage: Stage = :idle,
  round_number: Int = 1,
  finished: Map<Stage, Int> = Map(),
  watch_list: WatchList = WatchList {},
  points: Int = 0,
  first_tries: Int = 0,
}

pub Drill is Json

pub fn Drill.new(seed: u32) -> Drill { Drill { seed, exercise: deal(seed, 1, :idle, 0, none) } }

pub fn Drill.finished_in(self, stage: Stage) -> Int { @finished.get(stage) else 0 }

pub fn Drill.is_course_complete(self) -> Bool {
  Stage.all.all(stage => stage is :cruise or @finished_in(stage) >= rounds_per_stage)
}

// Runs the two cases that are on the bench.
pub fn Drill.run(edit self) {
  // The score doesn't depend on which valid pair it is, or on any earlier miss or hint.
  spec earns = earns_point(old @exercise.round, old @exercise.bench)
  claim @points == old @points + if earns { 1 } else { 0 }

  run = @exercise.run() else return
  if not run.was_open { return }
  match run.verdict {
    :counts(condition) => @credit(condition)
    :same_outcome(condition) => {
      mask = masks(@exercise.round.rule, run.pair, condition).first() else return
      @watch_list.record_miss(Nesting.at(mask), @round_number)
    }
    :identical_cases | :several_differ => {}
  }
}

fn Drill.credit(edit self, condition: Condition) {
  claim @points == old @points + 1

  @points += 1
  if @exercise.round.is_finished() { @finished.get_or_insert(@stage, 0) += 1 }
  if @exercise.stumbled.has(condition) { return }
  @first_tries += 1

  // A repeated condition can be shown while one of its nestings is masking it.
  if @exercise.round.rule.repeats(condition) { return }
  @watch_list.record_pass(nestings_around(@exercise.round.rule, condition), @round_number)
}

// The stage of the round that follows this one, once it's finished.
pub fn Drill.next_stage(self) -> Stage {
  if @finished_in(@stage) % rounds_per_stage == 0 { @stage.next() } else { @stage }
}

// Goes on from a checked review to the bench, or from a success to the next condition or rule.
pub fn Drill.go_on(edit self) {
  @exercise.finish_review()
  if @exercise.round.is_open(@exercise.focus) { return }
  if @exercise.round.first_open() is some(next) {
    @exercise.turn_to(next)
  } else {
    @start_round(@next_stage())
  }
}

pub fn Drill.start_round(edit self, stage: Stage) {
  @stage = stage
  @round_number += 1
  returning = @watch_list.deal(@round_number)
  @exercise = deal(
    @seed,
    @round_number,
    stage,
    @finished_in(stage),
    returning,
    previous: @exercise.round.rule,
  )
}

fn deal(
  seed: u32,
  number: Int,
  stage: Stage,
  finished: Int,
  returning: Nesting?,
  previous: Rule? = none,
) -> Exercise {
  var rng = random.stream(seed, number)
  plan = stage.plan(finished, edit rng)
  var written = write_rule(edit rng, plan.style, returning)
  while written.rule == previous { written = write_rule(edit rng, plan.style, returning) }

  var inherited = List<Case>()
  if plan.is_handover {
    // The colleague mustn't have done the returning nesting for her.
    choices = if returning is some(nesting) {
      written.conditions_in(nesting)
    } else {
      written.isolable()
    }

    left_out = rng.choice(choices) else panic("a written rule has something to ask")
    inherited = unfinished_set(edit rng, written, left_out)
  }

  system = System.all[(seed + number).floor_mod(System.all.size)]
  Exercise(system, Round(written.rule, inherited), returning: returning)
}
