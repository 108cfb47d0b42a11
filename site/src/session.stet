// The page's state. It's all in one saved value, so a reload or a second tab shows the same drill.
import storage
import ./logic/cases { Case, Condition }
import ./logic/colleague { colleague_in }
import ./logic/drill { Drill }
import ./logic/exercise { Switched }
import ./logic/pairs { Pair }
import ./logic/stages { Stage }

var first_seed = new_seed()
live saved = storage.slot("drill", Drill(@first_seed), on.outside_change: @has_lost_save = false)

// Whether the page opened on a save that it couldn't read, and she has yet to make a move. The
// slot's own flag won't do, since it stays set for as long as nothing can be saved.
pub var has_lost_save: Bool = @saved.is_unreadable

pub live drill = @saved.value
pub live exercise = @drill.exercise
pub live round = @exercise.round
pub live rule_in_hand = @drill.rule_key()
pub live author = colleague_in(@drill.round_number)
pub live fewer_cases = @round.fewer_cases()
pub live current_run = @exercise.current_run()

// Where the run on the bench was masked, and the conditions that are to blame.
live blame = @current_run?.blame(@round.rule)
pub live masks = @blame?.masks else []
pub live culprits = @blame?.culprits else []

fn new_seed() -> u32 { u32(Random.below(1 << 32)) }

// A tab may not have heard yet that another has gone on to a new rule. A move that's made there was
// meant for the old one, so it only brings the tab up to date.
fn play(move: pure fn(edit Drill)) {
  @has_lost_save = false
  shown = copy @rule_in_hand
  @saved.change(it => if it.rule_key() == shown { move(edit it) })
}

pub fn flip(condition: Condition, which: Switched) {
  play(it => it.exercise.flip(condition, which))
}

pub fn run() { play(it => it.run()) }

pub fn take_hint() { play(it => it.exercise.take_hint()) }

pub fn turn_to(condition: Condition) { play(it => it.exercise.turn_to(condition)) }

pub fn start_from(case: Case) { play(it => it.exercise.start_from(case)) }

pub fn drop_row(number: Int) { play(it => it.exercise.drop_row(number)) }

pub fn use_only(pair: Pair) { play(it => it.exercise.use_only(pair)) }

pub fn ask_for_smallest() { play(it => it.exercise.ask_for_smallest()) }

pub fn suspect(condition: Condition, is_suspected: Bool) {
  play(it => it.exercise.suspect(condition, is_suspected))
}

pub fn check_review() { play(it => it.exercise.check_review()) }

pub fn go_on() { play(it => it.go_on()) }

pub fn start_round(stage: Stage) { play(it => it.start_round(stage)) }

// This goes by the save, since another tab may have begun the rule without this one having heard.
pub fn start_round_unless_under_way(stage: Stage) {
  play(it => if not it.exercise.is_begun() or it.exercise.round.is_finished() {
    it.start_round(stage)
  })
}

pub fn start_over() {
  @has_lost_save = false
  @saved.set(Drill(new_seed()))
}
