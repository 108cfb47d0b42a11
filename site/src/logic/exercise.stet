// A round as it stands on the test bench: the switches, the condition in hand and the last run.
part exercise/saving

import json { Json }
import ./blame { Blame }
import ./cases { Case, Condition }
import ./nesting { Nesting }
import ./pairs { Pair, Verdict, differs_only_in, isolates, judge, misses }
import ./round { Round }
import ./rule { Rule, times_written }
import ./systems { System }

pub type Switched = first | second | both

// A colleague's test set is reviewed for gaps before the testing begins.
pub type Phase = reviewing | reviewed | testing

// `was_open` says whether the verdict is about a condition that still had to be shown.
pub data Run { pair: Pair, verdict: Verdict, was_open: Bool }

pub fn Run.blame(self, rule: Rule) -> Blame? {
  if @verdict is :same_outcome(condition) { blame.blame(rule, @pair, condition) } else { none }
}

// What the page reports under the set, until her next run or drop. `tried` has the number of the
// row that she pressed "Drop row" on, and `swapped` has those that "Use only this pair" dropped.
pub type LastDrop = nothing | tried(Int) | swapped(List<Int>)

// `returning` is the nesting that the rule was built around. `stumbled` has the conditions that can
// no longer be shown at the first try, and `suspects` has those that were ticked in a review.
pub type Exercise {
  pub readonly system: System,
  pub readonly round: Round,
  pub readonly returning: Nesting? = none,
  pub readonly phase: Phase,
  pub readonly suspects: Set<Condition> = Set(),
  pub readonly focus: Condition,
  pub readonly bench: Pair = Pair {},
  last_run: Run? = none,
  pub readonly stumbled: Set<Condition> = Set(),
  pub readonly hinted: Set<Condition> = Set(),
  pub readonly last_drop: LastDrop = :nothing,
}
  // `is_consistent` tests these four as a save is read, and one that fails gives way to a new
  // drill.
  claim @round.covers_rule
  claim any question in @round.questions { question.condition == @focus }
  claim every condition in @hinted { @stumbled.has(condition) }
  claim if @last_run?.verdict is some(:counts(condition)) { not @round.is_open(condition) }
  // The bench only turns to a condition that still has to be shown.
  claim every method { @focus == old @focus or (old @round).is_open(@focus) }
  // A first try that's been lost stays lost.
  claim every method {
    every condition in old @stumbled { @stumbled.has(condition) }
  }
  claim every method {
    (old self).has_hidden_difference() or not @has_hidden_difference()
  }
  claim every method { @round.counts_as_lean or not old @round.counts_as_lean }

// Whether the cases differ in a condition that has no switch, so that she couldn't put it right.
spec fn Exercise.has_hidden_difference(self) -> Bool {
  any condition: Condition {
    @bench.differs_in(condition) and times_written(@round.rule, condition) == 0
  }
}

// The bench's heading never asks for the impossible.
pub proof fn focus_has_a_pair(exercise: Exercise) {
  spec round = exercise.round
  claim any pair: Pair {
    pair.fits(round.count) and isolates(round.rule, pair, exercise.focus)
  }

  claim round.standing(exercise.focus) is not :impossible
}

pub fn Exercise.new(system: System, take round: Round, returning: Nesting? = none) -> Exercise {
  require not round.questions.is_empty()
  proved require round.covers_rule

  claim not result.has_hidden_difference()

  focus = round.questions[0].condition
  phase: Phase = if round.inherited.is_empty() { :testing } else { :reviewing }
  Exercise { system, round, returning, phase, focus }
}

pub fn Exercise.suspect(edit self, condition: Condition, is_suspected: Bool) {
  if @phase is not :reviewing { return }
  if is_suspected { @suspects.add(condition) } else { @suspects.swap_remove(condition) }
}

pub fn Exercise.check_review(edit self) {
  if @phase is :reviewing { @phase = :reviewed }
}

pub fn Exercise.finish_review(edit self) {
  if @phase is :reviewed { @phase = :testing }
}

// Whether she has run cases, taken a hint, or ticked or checked a review. A hint or a miss is a
// stumble, and any other run comes with or after a point or a checked review.
pub fn Exercise.is_begun(self) -> Bool {
  is_review_checked = not @round.inherited.is_empty() and @phase is not :reviewing
  @round.points() > 0 or not @stumbled.is_empty() or not @suspects.is_empty() or is_review_checked
}

pub fn Exercise.start_from(edit self, case: Case) {
  @bench = Pair { first: case, second: case }
  @leave_shown_condition()
}

// The last run, unless an edited save has given it a verdict that isn't this rule's.
pub fn Exercise.reported_run(self) -> Run? {
  run = try @last_run
  if run.verdict == judge(@round.rule, run.pair) { run } else { none }
}

// That run, unless a switch has been moved since.
pub fn Exercise.current_run(self) -> Run? {
  claim if result is some(run) {
    run.pair == @bench and run.verdict == judge(@round.rule, @bench)
  }

  run = try @reported_run()
  if run.pair == @bench { run } else { none }
}

pub fn Exercise.flip(edit self, condition: Condition, which: Switched) {
  if not @round.rule.uses(condition) { return }

  if which is not :second { @bench.first = @bench.first.flipped(condition) }
  if which is not :first { @bench.second = @bench.second.flipped(condition) }

  @leave_shown_condition()
}

// Moving a switch after a success is a start on the next condition.
fn Exercise.leave_shown_condition(edit self) {
  if not @round.is_open(@focus) and @round.first_open() is some(next) {
    @focus = next
    @last_run = none
  }
}

// Both cases start as the last one that was set up, since good test sets reuse their cases.
pub fn Exercise.turn_to(edit self, condition: Condition) {
  if not @round.is_open(condition) or condition == @focus { return }
  @focus = condition
  @bench.first = @bench.second
  @last_run = none
}

pub fn Exercise.take_hint(edit self) {
  claim @hinted.has(@focus)

  @hinted.add(@focus)
  @stumbled.add(@focus)
}

// It goes by the row's number, so a tab that's out of date can't drop a case that has since been
// dropped and added again.
pub fn Exercise.drop_row(edit self, number: Int) {
  @last_drop = :tried(number)
  if @round.rows.case_in(number) is some(case) { @round.drop(case) }
}

// The condition for which she may use only the pair on the bench.
pub fn Exercise.swap_on_offer(self) -> Condition? {
  claim every condition: Condition {
    (result == condition)
      == (@current_run() is not none
        and isolates(@round.rule, @bench, condition)
        and any case: Case { @round.is_rival(case, @bench) and @round.can_spare(case) })
  }

  run = try @current_run()
  :counts(condition) = run.verdict else return none
  spare = try @round.rivals_of(@bench).first_where(rival => @round.can_drop(rival))
  prove @round.is_rival(spare, @bench) and @round.can_spare(spare)
  condition
}

// It's told the pair that she saw, so a tab that's out of date can't swap in another. The cases
// may have changed places since, which leaves it the same pair.
pub fn Exercise.use_only(edit self, pair: Pair) {
  spec is_on_offer = (old self).swap_on_offer() is not none
    and (pair == old @bench or Pair { first: pair.second, second: pair.first } == old @bench)
  claim is_on_offer or identical(self, old self)

  // It's never offered for nothing.
  claim if is_on_offer {
    any case: Case {
      (old @round).rows.numbers.has(case) and not @round.rows.numbers.has(case)
    }
  }

  // The set loses only rivals of the pair that she saw, and she's told of just the rows that went.
  claim every case: Case {
    (old @round).is_rival(case, pair)
      or @round.rows.numbers.has(case) == (old @round).rows.numbers.has(case)
  }

  claim if is_on_offer {
    @last_drop is :swapped(named) and every number: Int {
      named.has(number) == any case: Case {
        (old @round).rows.numbers.get(case) == number and not @round.rows.numbers.has(case)
      }
    }
  }

  if @swap_on_offer() is none or not pair.has_same_cases(@bench) { return }
  @last_drop = :swapped(@round.use_only(@bench))
}

pub fn Exercise.ask_for_smallest(edit self) { @round.ask_for_smallest() }

// Returns none if these cases have just been run, so that one miss isn't counted twice.
pub fn Exercise.run(edit self) -> Run? {
  claim @bench == old @bench and @round.rule == old @round.rule and identical(@hinted, old @hinted)
  claim if result is some(run) {
    run.pair == @bench and run.verdict == judge(@round.rule, @bench)
  }

  claim every condition: Condition {
    if result is some(run) and differs_only_in(@bench, condition) {
      run.was_open == (old @round).is_open(condition)
    }
  }

  // A miss costs its condition's first try, and a pair that counts costs none.
  claim if judge(@round.rule, @bench) is :counts(_) { identical(@stumbled, old @stumbled) }
  claim every condition: Condition {
    if result is not none and misses(@round.rule, @bench, condition) { @stumbled.has(condition) }
  }

  // In a finished rule, a valid pair ends up in the set, and any other run leaves the set alone.
  claim if (old @round).is_finished() {
    if judge(@round.rule, @bench) is :counts(_) {
      @round.rows.numbers.has(@bench.first) and @round.rows.numbers.has(@bench.second)
    } else {
      identical(@round, old @round)
    }
  }

  is_rerun = @current_run() is not none

  // She may have dropped one of these cases since she last ran them.
  @round.add(@bench)
  @last_drop = :nothing
  if is_rerun { return none }

  differences = @bench.differences()
  tried = if differences is [only] { only } else { @focus }

  // Without this step, the proof about `was_open` needs a long search.
  prove every condition: Condition { not differs_only_in(@bench, condition) or tried == condition }
  was_open = @round.is_open(tried)
  if was_open { @focus = tried }
  verdict = @round.submit(@bench)
  if verdict is not :counts(_) { @stumbled.add(tried) }
  @last_run = Run { pair: @bench, verdict, was_open }
  @last_run
}
