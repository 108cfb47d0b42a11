// The nestings that have fooled the trainee, and which of them comes back next. The page's list,
// "Nestings that fooled you", is a WatchList, and each nesting on it is a Trap.
import ./nesting { Nesting }
import ./rule { Rule }

// One clean pass could be luck.
pub const passes_to_clear = 2
pub type Passes = Int where 0 <= it <= passes_to_clear

// A nesting that has fooled her, and how near it is to being cleared. A round is known by its
// `Drill.round_number`. `scored_in` is the last one that added a miss or a pass, and
// `dealt_in` is the last whose rule was built around this nesting. Of the rules that she has left,
// `known_rules` has the one where it last fooled her, and those where she has passed it since.
pub data Trap {
  nesting: Nesting,
  misses: Int = 1,
  passes: Passes = 0,
  scored_in: Int,
  dealt_in: Int = 0,
  known_rules: List<Rule> = [],
}

pub fn Trap.is_cleared(self) -> Bool { @passes == passes_to_clear }

// The claims' own word for "not yet cleared". Its 2 is deliberately not `passes_to_clear`. That
// pins the number, since changing the constant alone then breaks a proof.
pub spec fn Trap.needs_a_pass(self) -> Bool { @passes < 2 }

// The rule for a clean pass. It brings a nesting one nearer to being cleared, unless this round has
// already given it a miss or a pass.
pub spec fn Trap.after_clean_pass(self, round: Int) -> Trap {
  if @needs_a_pass() and @scored_in != round {
    Trap { ..self, passes: @passes + 1, scored_in: round }
  } else {
    self
  }
}

pub spec fn Trap.is_one_miss_after(self, was: Trap, round: Int) -> Bool {
  @nesting == was.nesting
    and @misses == was.misses + 1
    and @passes == 0
    and @scored_in == round
    and @known_rules == was.known_rules
}

pub data WatchList { traps: List<Trap> = [] }

pub fn WatchList.is_due(self, nesting: Nesting) -> Bool {
  @traps.any(trap => trap.nesting == nesting and not trap.is_cleared())
}

// Whether the nesting fooled her in this round, and so needs all of its passes from later ones.
pub spec fn WatchList.was_missed(self, nesting: Nesting, round: Int) -> Bool {
  any trap in @traps {
    trap.nesting == nesting and trap.passes == 0 and trap.scored_in == round
  }
}

pub spec fn WatchList.has_progress_of(self, earlier: WatchList) -> Bool {
  @traps.size == earlier.traps.size and every at, trap in earlier.traps {
    @traps[at]
      == Trap { ..trap, dealt_in: @traps[at].dealt_in, known_rules: @traps[at].known_rules }
  }
}

pub fn WatchList.record_miss(edit self, nesting: Nesting, round: Int) {
  claim @is_due(nesting) and @was_missed(nesting, round)
  claim every trap in old @traps { trap.is_cleared() or @is_due(trap.nesting) }
  claim every at, trap in old @traps { trap.nesting == nesting or @traps.get(at) == trap }

  if @traps.find_where(trap => trap.nesting == nesting) is some(at) {
    edit trap = @traps[at]
    trap.misses += 1
    trap.passes = 0
    trap.scored_in = round
  } else {
    @traps.push(Trap { nesting, scored_in: round })
  }
}

// Notes that the trainee got through these nestings at the first try.
pub fn WatchList.record_pass(edit self, nestings: [Nesting], round: Int) {
  claim @traps.size == old @traps.size
  claim every at, trap in old @traps {
    @traps.get(at) == if nestings.has(trap.nesting) { trap.after_clean_pass(round) } else { trap }
  }

  for edit trap in @traps {
    if trap.is_cleared() or trap.scored_in == round or not nestings.has(trap.nesting) { continue }
    trap.passes += 1
    trap.scored_in = round
  }
}

// A nesting is known from the rule of its last miss, and from those of its passes since.
pub spec fn WatchList.has_noted(self, rule: Rule, round: Int, earlier: WatchList) -> Bool {
  every at, was in earlier.traps {
    @traps.get(at) is some(now)
      and if was.scored_in != round {
        now.known_rules == was.known_rules
      } else if was.passes == 0 {
        now.known_rules == [rule]
      } else {
        now.known_rules == was.known_rules + [rule]
      }
  }
}

// Notes the rule that she's leaving, on each nesting that it gave a miss or a pass.
pub fn WatchList.leave_rule(edit self, rule: Rule, round: Int) {
  claim @has_noted(rule, round, old self)

  for edit trap in @traps {
    if trap.scored_in != round { continue }
    if trap.passes == 0 { trap.known_rules.clear() }
    trap.known_rules.push(rule)
  }
}

pub fn WatchList.known_rules(self, nesting: Nesting?) -> List<Rule> {
  claim every trap in @traps {
    trap.nesting != nesting or every rule in trap.known_rules { result.has(rule) }
  }

  @traps.filter(trap => trap.nesting == nesting).flat_map(trap => trap.known_rules)
}

// Chooses the nesting to build this round's rule around, which is the one that has waited longest.
pub fn WatchList.deal(edit self, round: Int) -> Nesting? {
  claim (result is none) == (old @traps).all(trap => trap.is_cleared())
  claim if result is some(nesting) { (old self).is_due(nesting) }

  // They take turns. None that's due was dealt longer ago, and this one goes to the back.
  claim if result is some(nesting) {
    any at, chosen in old @traps {
      chosen.nesting == nesting
        and @traps.get(at)?.dealt_in == round
        and every trap in old @traps { trap.is_cleared() or chosen.dealt_in <= trap.dealt_in }
    }
  }

  claim @traps.size == old @traps.size
  claim every at, trap in old @traps {
    @traps.get(at)
      == Trap { ..trap, dealt_in: if result == trap.nesting { round } else { trap.dealt_in } }
  }

  next = try @traps.filter(trap => not trap.is_cleared()).min_by(trap => trap.dealt_in)
  for edit trap in @traps {
    if trap.nesting == next.nesting { trap.dealt_in = round }
  }

  next.nesting
}
