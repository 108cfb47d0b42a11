// The page's state. It's all in one saved value, so a reload or a second tab shows the same drill.
import storage
import ./logic/cases { Condition }
import ./logic/drill { Drill }
import ./logic/exercise { Switched }
import ./logic/masking { causes }

var first_seed = new_seed()
live saved = storage.slot("drill", Drill(@first_seed))

pub live drill = @saved.value
pub live exercise = @drill.exercise
pub live round = @exercise.round
pub live current_run = @exercise.current_run()

// Where the run on the bench was masked, and the conditions that are to blame.
pub live masks = @current_run?.masks(@round.rule) else []
pub live culprits = @masks.flat_map(mask => causes(mask.other, @exercise.bench.first))

fn new_seed() -> u32 { u32(Random.below(1 << 32)) }

pub fn flip(condition: Condition, which: Switched) {
  @saved.change(it => it.exercise.flip(condition, which))
}

pub fn run() { @saved.change(it => it.run()) }

pub fn turn_to(condition: Condition) { @saved.change(it => it.exercise.turn_to(condition)) }

// Goes on to the next condition, or to the next rule if none is left.
pub fn go_on() {
  if @round.is_open(@exercise.focus) { return }
  if @round.first_open() is some(next) {
    turn_to(next)
  } else {
    @saved.change(it => it.next_round())
  }
}
