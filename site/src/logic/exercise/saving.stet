// How an exercise is saved, and how a save is read.
part of exercise

// It's an Exercise, except that each kind of LastDrop has a field of its own. That's how saves have
// always been written, so older builds can read today's.
pub data SavedExercise {
  system: System,
  round: Round,
  returning: Nesting? = none,
  phase: Phase,
  suspects: Set<Condition> = Set(),
  focus: Condition,
  bench: Pair = Pair {},
  last_run: Run? = none,
  stumbled: Set<Condition> = Set(),
  hinted: Set<Condition> = Set(),
  last_drop: Int? = none,
  swapped_out: List<Int>? = none,
}

pub SavedExercise is Json

pub Exercise is StandIn {
  fn stand_in(self) -> SavedExercise {
    SavedExercise {
      system: @system,
      round: @round,
      returning: @returning,
      phase: @phase,
      suspects: @suspects,
      focus: @focus,
      bench: @bench,
      last_run: @last_run,
      stumbled: @stumbled,
      hinted: @hinted,
      last_drop: if @last_drop is :tried(number) { number } else { none },
      swapped_out: if @last_drop is :swapped(numbers) { numbers } else { none },
    }
  }

  fn from_stand_in(take saved: SavedExercise) -> Exercise? {
    if not saved.is_consistent() { return none }
    last_drop = saved.read_last_drop()
    Exercise {
      system: saved.system,
      round: saved.round,
      returning: saved.returning,
      phase: saved.phase,
      suspects: saved.suspects,
      focus: saved.focus,
      bench: saved.bench,
      last_run: saved.last_run,
      stumbled: saved.stumbled,
      hinted: saved.hinted,
      last_drop,
    }
  }
}

// Whether it keeps the four claims that every Exercise does.
fn SavedExercise.is_consistent(self) -> Bool {
  if @last_run?.verdict is some(:counts(shown)) and @round.is_open(shown) { return false }
  @round.covers_rule
    and @round.questions.any(question => question.condition == @focus)
    and @hinted.all(condition => @stumbled.has(condition))
}

// That test asks no more than the claims do, so it never costs her a save that the page wrote.
pub proof fn own_save_is_consistent(exercise: Exercise) {
  claim exercise.stand_in().is_consistent()
}

// An older save may hold a swap that dropped nothing, and there's no message for that.
fn SavedExercise.read_last_drop(self) -> LastDrop {
  if @swapped_out is some(numbers) and not numbers.is_empty() { return :swapped(numbers) }
  if @last_drop is some(number) { :tried(number) } else { :nothing }
}
