// A round as it stands on the test bench: the switches, the condition in hand and the last run.
import ./cases { Condition }
import ./masking { Meeting }
import ./nesting { Nesting }
import ./pairs { Pair, Verdict }
import ./round { Round }
import ./rule { Rule }
import ./systems { System }

pub type Switched = first | second | both

// `was_open` says whether the verdict is about a condition that still had to be shown.
pub data Run { pair: Pair, verdict: Verdict, was_open: Bool }

pub fn Run.masks(self, rule: Rule) -> List<Meeting> {
  if @verdict is :same_outcome(condition) { masking.masks(rule, @pair, condition) } else { [] }
}

// `returning` is the nesting that the rule was built around. `stumbled` has the conditions that can
// no longer be shown at the first try.
pub data Exercise {
  system: System,
  round: Round,
  returning: Nesting? = none,
  focus: Condition = 0,
  bench: Pair = Pair {},
  last_run: Run? = none,
  stumbled: Set<Condition> = Set(),
}

// The last run, unless a switch has been moved since.
pub fn Exercise.current_run(self) -> Run? {
  if @last_run?.pair == @bench { @last_run } else { none }
}

pub fn Exercise.flip(edit self, condition: Condition, which: Switched) {
  if which is not :second { @bench.first = @bench.first.flipped(condition) }
  if which is not :first { @bench.second = @bench.second.flipped(condition) }

  // Moving a switch after a success is a start on the next condition.
  if not @round.is_open(@focus) and @round.first_open() is some(next) {
    @focus = next
    @last_run = none
  }
}

// Both cases start as the last one that was set up, since good test sets reuse their cases.
pub fn Exercise.turn_to(edit self, condition: Condition) {
  if not @round.is_open(condition) or condition == @focus { return }
  @focus = condition
  @bench.first = @bench.second
  @last_run = none
}

// Returns none if these cases have just been run, so that one miss isn't counted twice.
pub fn Exercise.run(edit self) -> Run? {
  if @current_run() is not none { return none }

  differences = @bench.differences()
  tried = if differences is [only] { only } else { @focus }
  was_open = @round.is_open(tried)
  if was_open { @focus = tried }
  verdict = @round.submit(@bench)
  if verdict is not :counts(_) { @stumbled.add(tried) }
  @last_run = Run { pair: @bench, verdict, was_open }
  @last_run
}
