// The page's state. It's all in one saved value, so a reload or a second tab shows the same drill.
import storage
import ./logic/cases { Case, Condition }
import ./logic/colleague { colleague_in }
import ./logic/drill { Drill }
import ./logic/exercise { Switched }
import ./logic/masking { causes }
import ./logic/stages { Stage }

var first_seed = new_seed()
live saved = storage.slot("drill", Drill(@first_seed))

pub live drill = @saved.value
pub live exercise = @drill.exercise
pub live round = @exercise.round
pub live author = colleague_in(@drill.round_number)
pub live current_run = @exercise.current_run()

// Where the run on the bench was masked, and the conditions that are to blame.
pub live masks = @current_run?.masks(@round.rule) else []
pub live culprits = @masks.flat_map(mask => causes(mask.other, @exercise.bench.first))

fn new_seed() -> u32 { u32(Random.below(1 << 32)) }

pub fn flip(condition: Condition, which: Switched) {
  @saved.change(it => it.exercise.flip(condition, which))
}

pub fn run() { @saved.change(it => it.run()) }

pub fn take_hint() { @saved.change(it => it.exercise.take_hint()) }

pub fn turn_to(condition: Condition) { @saved.change(it => it.exercise.turn_to(condition)) }

pub fn start_from(case: Case) { @saved.change(it => it.exercise.start_from(case)) }

pub fn suspect(condition: Condition, is_suspected: Bool) {
  @saved.change(it => it.exercise.suspect(condition, is_suspected))
}

pub fn check_review() { @saved.change(it => it.exercise.check_review()) }

pub fn go_on() { @saved.change(it => it.go_on()) }

pub fn start_round(stage: Stage) { @saved.change(it => it.start_round(stage)) }

pub fn start_over() { @saved.set(Drill(new_seed())) }
