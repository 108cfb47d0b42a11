// A round as it stands on the test bench: the switches, the condition in hand and the last run.
import ./cases { Case, Condition }
import ./masking { Meeting }
import ./nesting { Nesting }
import ./pairs { Pair, Verdict }
import ./round { Round }
import ./rule { Rule }
import ./systems { System }

pub type Switched = first | second | both

// A colleague's test set is reviewed for gaps before the testing begins.
pub type Phase = reviewing | reviewed | testing

// `was_open` says whether the verdict is about a condition that still had to be shown.
pub data Run { pair: Pair, verdict: Verdict, was_open: Bool }

pub fn Run.masks(self, rule: Rule) -> List<Meeting> {
  if @verdict is :same_outcome(condition) { masking.masks(rule, @pair, condition) } else { [] }
}

// `returning` is the nesting that the rule was built around. `stumbled` has the conditions that can
// no longer be shown at the first try, and `suspects` has those that were ticked in a review.
pub data Exercise {
  system: System,
  round: Round,
  returning: Nesting? = none,
  phase: Phase,
  suspects: Set<Condition> = Set(),
  focus: Condition,
  bench: Pair = Pair {},
  last_run: Run? = none,
  stumbled: Set<Condition> = Set(),
  hinted: Set<Condition> = Set(),
}

pub fn Exercise.new(system: System, take round: Round, returning: Nesting? = none) -> Exercise {
  require not round.questions.is_empty()

  focus = round.questions[0].condition
  phase: Phase = if round.inherited.is_empty() { :testing } else { :reviewing }
  Exercise { system, round, returning, phase, focus }
}

pub fn Exercise.suspect(edit self, condition: Condition, is_suspected: Bool) {
  if @phase is not :reviewing { return }
  if is_suspected { @suspects.add(condition) } else { @suspects.swap_remove(condition) }
}

pub fn Exercise.check_review(edit self) {
  if @phase is :reviewing { @phase = :reviewed }
}

pub fn Exercise.start_from(edit self, case: Case) {
  @bench = Pair { first: case, second: case }
  @leave_shown_condition()
}

// The last run, unless a switch has been moved since.
pub fn Exercise.current_run(self) -> Run? {
  if @last_run?.pair == @bench { @last_run } else { none }
}

pub fn Exercise.flip(edit self, condition: Condition, which: Switched) {
  if which is not :second { @bench.first = @bench.first.flipped(condition) }
  if which is not :first { @bench.second = @bench.second.flipped(condition) }

  @leave_shown_condition()
}

// Moving a switch after a success is a start on the next condition.
fn Exercise.leave_shown_condition(edit self) {
  if not @round.is_open(@focus) and @round.first_open() is some(next) {
    @focus = next
    @last_run = none
  }
}

// Both cases start as the last one that was set up, since good test sets reuse their cases.
pub fn Exercise.turn_to(edit self, condition: Condition) {
  if not @round.is_open(condition) or condition == @focus { return }
  @focus = condition
  @bench.first = @bench.second
  @last_run = none
}

pub fn Exercise.take_hint(edit self) {
  @hinted.add(@focus)
  @stumbled.add(@focus)
}

// Returns none if these cases have just been run, so that one miss isn't counted twice.
pub fn Exercise.run(edit self) -> Run? {
  if @current_run() is not none { return none }

  differences = @bench.differences()
  tried = if differences is [only] { only } else { @focus }
  was_open = @round.is_open(tried)
  if was_open { @focus = tried }
  verdict = @round.submit(@bench)
  if verdict is not :counts(_) { @stumbled.add(tried) }
  @last_run = Run { pair: @bench, verdict, was_open }
  @last_run
}
