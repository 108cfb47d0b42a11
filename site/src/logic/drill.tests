import ./cases { all_cases }
import ./helpers { case_of, pair_of, rule_of, run_on }
import ./pairs { Pair, find_pair }

fn drill_on(rule: Str, seed: u32 = 1) -> Drill {
  Drill { seed, exercise: Exercise(:oil, Round(rule_of(rule), [])) }
}

fn finish_round(edit drill: Drill) {
  round = copy drill.exercise.round
  for question in round.questions {
    run_on(edit drill, find_pair(round.rule, round.count, question.condition) else panic("no pair"))
  }
}

test "the course has two rounds to a stage, and then goes on for ever" (seed: u32) {
  set_time_limit(2m)
  var drill = Drill(seed), seen = List<Text>(), asked = 0
  for _ in 0..14 {
    round = copy drill.exercise.round
    seen.push(drill.stage.name + if round.inherited.is_empty() { "" } else { "*" })
    asked += round.questions.size
    finish_round(edit drill)
    drill.go_on()
    expect drill.exercise.round.rule != round.rule
  }

  // A star marks a round with a colleague's test set.
  expect seen[..8].join(" ") == "idle idle taxi taxi climb climb handover* handover*"
  expect seen[8..].join(" ") == "crosswind crosswind cruise cruise* cruise cruise*"
  expect drill.points == asked and drill.first_tries == asked
}

test "the nesting that fooled her is asked about in the next two rules" (seed: u32, stage: Stage) {
  set_time_limit(2m)
  var drill = drill_on("(A or B) and not C", seed: seed)
  run_on(edit drill, pair_of("FFT", "TFT"))
  fooled_by = nestings_around(rule_of("(A or B) and not C"), 0)[1]
  finish_round(edit drill)
  expect drill.points == 3 and drill.first_tries == 2

  for _ in 0..2 {
    drill.start_round(stage)
    round = copy drill.exercise.round
    expect drill.exercise.returning == fooled_by
    expect round.questions.any(
      question => nestings_around(round.rule, question.condition).has(fooled_by)
    )
    finish_round(edit drill)
  }

  drill.start_round(stage)
  expect drill.exercise.returning is none
}

test "a nesting is cleared in two rules that differ from each other and from the one she missed" {
  var drill = drill_on("(A or B) and C", seed: u32(each(1..=20))), seen = Set<Text>()
  run_on(edit drill, pair_of("TFT", "TTT"))
  fooled_by = nestings_around(rule_of("A or B"), 1)[0]
  for passes in 0..3 {
    expect seen.add(drill.exercise.round.rule.notation())
    expect passes == 0 or drill.exercise.returning == fooled_by
    finish_round(edit drill)
    expect drill.watch_list.traps.map(trap => Int(trap.passes)) == [passes]
    drill.go_on()
  }
}

test "each stage's rules have what it teaches" (seed: u32) {
  set_time_limit(2m)
  var drill = Drill(seed)
  for count in [3, 3, 3, 4, 4, 5, 4, 5, 3, 4] {
    rule = copy drill.exercise.round.rule
    expect drill.exercise.round.count == count
    expect rule.notation().contains("not") == (drill.stage != :idle)
    expect (rule.inputs().size > count) == (drill.stage == :crosswind)
    finish_round(edit drill)
    drill.go_on()
  }
}

test "a seed always deals the same rules, and the same colleague's rows" {
  var drill = Drill(7), dealt = List<Text>()
  for _ in 0..10 {
    round = copy drill.exercise.round
    dealt.push(round.rule.notation())
    if drill.round_number == 7 {
      expect colleague.colleague_in(drill.round_number) == "Ingrid"
      expect round.test_set() == ["TFTT", "FFTT", "TFTF", "FTTT"].map(text => case_of(text))
    }

    finish_round(edit drill)
    drill.go_on()
  }

  expect dealt == [
    "A or (B and C)",
    "(A and B) or C",
    "A and (not B or C)",
    "(A and not B) or (C and not D)",
    "(A and not B) or not (C and not D)",
    "not (not (A and B) or C) and (D or E)",
    "A or ((B or C) and not D)",
    "not (A and B) or (not C and (D or E))",
    "not (A and B) or (C and B)",
    "(not (A or B) and not C) or (D and A)",
  ]
}

test "the course stays complete when a stage is played again" {
  var drill = Drill(1)
  for _ in 0..10 {
    expect not drill.is_course_complete()
    finish_round(edit drill)
    drill.go_on()
  }

  drill.start_round(:idle)
  finish_round(edit drill)
  expect drill.is_course_complete()
}

test "running a pair twice counts once" {
  var drill = drill_on("A and (B or C)")
  for _ in 0..2 { run_on(edit drill, pair_of("FFF", "TFF")) }
  for _ in 0..2 { run_on(edit drill, pair_of("FTF", "TTF")) }
  expect drill.points == 1 and drill.watch_list.traps.map(trap => trap.misses) == [1]
}

test "experiments on a condition that's been shown change nothing" {
  var drill = drill_on("A and (B or C)")
  run_on(edit drill, pair_of("FTF", "TTF"))
  run_on(edit drill, pair_of("FFF", "TFF"))
  run_on(edit drill, pair_of("FFT", "TFT"))
  expect drill.points == 1 and drill.watch_list.traps.is_empty()
}

test "an unfinished round has no next round" {
  var drill = drill_on("A and (B or C)")
  drill.go_on()
  expect drill == drill_on("A and (B or C)")
}

type Slip = nothing | hint | masked | same_cases | several_differ | masked_on_another

test "a pair is a pass only if no miss or hint on its condition came before it" {
  slip = each(
    Slip.nothing, Slip.hint, Slip.masked, Slip.same_cases, Slip.several_differ,
    Slip.masked_on_another,
  )
  var drill = drill_on("(A or B) and not C")

  // The misses below are at other nestings, so they don't touch this one's passes themselves.
  watched = nestings_around(rule_of("(A or B) and not C"), 0)[1]
  drill.watch_list.record_miss(watched, 0)
  match slip {
    :nothing => {}
    :hint => drill.exercise.take_hint()
    :masked => run_on(edit drill, pair_of("FTF", "TTF"))
    :same_cases => run_on(edit drill, pair_of("FFF", "FFF"))
    :several_differ => run_on(edit drill, pair_of("FFF", "TTF"))
    :masked_on_another => run_on(edit drill, pair_of("FFF", "FFT"))
  }

  // Turning away and back doesn't give the first try back.
  drill.exercise.turn_to(1)
  run_on(edit drill, pair_of("FFF", "TFF"))
  earned = if slip is :nothing | :masked_on_another { 1 } else { 0 }
  expect drill.watch_list.traps[0].passes == earned
  expect drill.points == 1 and drill.first_tries == earned
}

test "going round a nesting by a repeated condition's other path isn't a pass" {
  var drill = drill_on("(A and not B) or (A and C)")
  avoided = nestings_around(rule_of("A and not B"), 0)[0]
  drill.watch_list.record_miss(avoided, 0)
  run_on(edit drill, pair_of("FTT", "TTT"))
  expect drill.first_tries == 1 and drill.watch_list.traps[0].passes == 0
}

// A drill on this rule, in which every nesting around the condition has been cleared.
fn drill_with_cleared_nestings(rule: Str, condition: Condition) -> Drill {
  var drill = drill_on(rule)
  nestings = nestings_around(rule_of(rule), condition)
  for nesting in nestings { drill.watch_list.record_miss(nesting, -2) }
  for round in [-1, 0] { drill.watch_list.record_pass(nestings, round) }
  drill
}

test "a miss that's blamed on no mask takes no passes away" {
  var drill = drill_with_cleared_nestings("A or (B and (C or not A))", 0)
  before = copy drill.watch_list
  run_on(edit drill, pair_of("FTT", "TTT"))
  expect drill.watch_list == before
}

test "a miss that cancels itself out takes no passes from a mask further out" {
  var drill = drill_with_cleared_nestings("A or (B and not ((not C and D) or C))", 2)
  before = copy drill.watch_list
  run_on(edit drill, pair_of("FFTT", "FFFT"))
  expect drill.watch_list == before
}

test "a drill that the first version saved in the middle of a handover loses nothing" {
  nesting = `{"gate":"all_of","is_negated":false,`
    + `"tested":{"is_negated":false},"masker":{"is_negated":false}}`
  saved = `{"seed":3,"exercise":{"system":"starter","round":{`
    + `"rule":"((A and B) or C) and not D","count":4,`
    + `"inherited":[{"switches":3},{"switches":11},{"switches":7},{"switches":0},{"switches":2}],`
    + `"answers":[{"first":{"switches":1},"second":{"switches":3}}]},"returning":`
    + nesting
    + `,"phase":"testing","suspects":[1],"focus":2,`
    + `"bench":{"first":{"switches":2},"second":{"switches":6}},`
    + `"last_run":{"pair":{"first":{"switches":3},"second":{"switches":7}},`
    + `"verdict":{"same_outcome":2},"was_open":true},"stumbled":[1,2],"hinted":[2]},`
    + `"stage":"handover","round_number":2,"finished":[["idle",1]],`
    + `"watch_list":{"traps":[{"nesting":`
    + nesting
    + `,"misses":2,"passes":0,"scored_in":2,"dealt_in":2}]},"points":4,"first_tries":2}`

  rows = `"rows":{"numbers":[[{"switches":3},1],[{"switches":11},2],[{"switches":7},3],`
    + `[{"switches":0},4],[{"switches":2},5],[{"switches":1},6]],"last_number":6},"counts_as_lean":false,`
    + `"advice":"unasked"`

  expect json.encode(json.decode<Drill>(saved))
    == saved
      .replace(`"dealt_in":2`, `"dealt_in":2,"known_rules":[]`)
      .replace(`]},"returning"`, `],` + rows + `},"returning"`)
      .replace(`"first_tries":2`, `"first_tries":2,"earlier_lean_sets":0`)
}

test "a save from before old rules were kept still avoids the rule that it was saved in" {
  var drill = drill_on("(A or B) and C")
  run_on(edit drill, pair_of("TFT", "TTT"))
  (before, some(after)) =
    json.encode(drill).cut_text(`,"known_rules":[]`) else panic("no such field")
  drill = json.decode<Drill>("{before}{after}")
  drill.start_round(:idle)
  for _ in 0..6 {
    expect drill.exercise.round.rule != rule_of("(A or B) and C")
    drill.start_round(:idle)
  }
}

// In Taxi, this rule is one of four for the nesting that's dealt, and it has the other nesting too.
test "the rule that fooled her doesn't come back for another nesting, while its size has others" {
  var drill = drill_on("(A or B) and C", seed: u32(each(1..=20)))
  run_on(edit drill, pair_of("TFF", "FFF"))
  drill.start_round(:taxi)
  drill.watch_list.record_miss(nestings_around(rule_of("A or B"), 0)[0], drill.round_number)
  drill.start_round(:taxi)
  expect drill.exercise.returning == drill.watch_list.traps[1].nesting
  expect drill.exercise.round.count == 3 and drill.exercise.round.rule != rule_of("(A or B) and C")
}

test "a new miss frees the rules that a nesting was known from" {
  var drill = drill_on("(A or B) and C")
  run_on(edit drill, pair_of("TFT", "TTT"))
  drill.start_round(:idle)
  expect drill.exercise.round.rule == rule_of("A and (B or C)")
  run_on(edit drill, pair_of("TTF", "TTT"))
  drill.start_round(:idle)
  expect drill.exercise.round.rule == rule_of("(A or B) and C")
}

// The README's rules for the score and the list, kept as plainly as possible. For each nesting that
// has fooled her, `passed_in` has the rules that she has passed it in since. `rules` has each rule
// that she has left, as it reads in letters.
type Model {
  rules: Map<Int, Text> = Map(),
  points: Int = 0,
  first_tries: Int = 0,
  spoiled: Set<(Int, Condition)> = Set(),
  miss_counts: Map<Nesting, Int> = Map(),
  missed_in: Map<Nesting, Int> = Map(),
  passed_in: Map<Nesting, Set<Int>> = Map(),
}

fn Model.miss(edit self, number: Int, rule: Rule, pair: Pair, condition: Condition) {
  @spoiled.add((number, condition))
  :mask(mask, _) = blame(rule, pair, condition).stop else return
  @miss_counts.get_or_insert(Nesting.at(mask), 0) += 1
  @missed_in[Nesting.at(mask)] = number
  @passed_in[Nesting.at(mask)] = Set()
}

fn Model.show(edit self, number: Int, rule: Rule, condition: Condition) {
  @points += 1
  if @spoiled.has((number, condition)) { return }
  @first_tries += 1
  for nesting, missed in @missed_in {
    is_through = not rule.repeats(condition) and nestings_around(rule, condition).has(nesting)
    if is_through and missed < number { @passed_in[nesting].add(number) }
  }
}

// Goes on to a new rule by way of a reload, and checks that she can't do it from memory.
fn jump(edit drill: Drill, edit model: Model, stage: Stage) {
  left = drill.round_number
  model.rules[left] = drill.exercise.round.rule.notation()
  drill = json.decode<Drill>(json.encode(drill))
  drill.start_round(stage)

  dealt = drill.exercise.round.rule.notation()
  expect dealt != model.rules[left]
  nesting = drill.exercise.returning else return
  expect dealt != model.rules[model.missed_in[nesting]]
  for number in model.passed_in[nesting] { expect dealt != model.rules[number] }
}

// A move's `choice` picks one of the open conditions, and its `row` one of that condition's pairs.
// To `stray` is to run any two cases that don't test an open condition.
type Move =
  | show(choice: u8, row: u8)
  | miss(choice: u8, row: u8)
  | hint(choice: u8)
  | stray(choice: u8, row: u8)

type Moves = List<Move> where it.size <= 8
type Sitting = List<(Moves, Stage)> where it.size <= 6

fn play(edit drill: Drill, edit model: Model, move: Move) {
  (round, number) = (copy drill.exercise.round, drill.round_number)
  open = round.questions.filter(question => question.answer is none)
  if open.is_empty() and move is not :stray(_, _) { return }
  match move {
    :stray(choice, row) => {
      cases = all_cases(round.count)
      first = cases[row % cases.size]
      pairs = cases
        .map(second => Pair { first, second })
        .filter(it => not open.any(question => it.differences() == [question.condition]))
        .sorted_by(it => it.differences().size)
      pair = pairs[choice % pairs.size]
      run_on(edit drill, pair)
      if pair.differences().size != 1 { model.spoiled.add((number, drill.exercise.focus)) }
    }
    :hint(choice) => {
      condition = open[choice % open.size].condition
      drill.exercise.turn_to(condition)
      drill.exercise.take_hint()
      model.spoiled.add((number, condition))
    }
    :show(choice, row) | :miss(choice, row) => {
      condition = open[choice % open.size].condition
      is_valid = move is :show(_, _)
      pairs = all_cases(round.count)
        .map(case => Pair.flipping(case, condition))
        .filter(it => (round.rule.outcome(it.first) != round.rule.outcome(it.second)) == is_valid)
      if pairs.is_empty() { return }

      pair = pairs[row % pairs.size]
      is_rerun = drill.exercise.reported_run()?.pair == pair
      run_on(edit drill, pair)
      if is_valid {
        model.show(number, round.rule, condition)
      } else if not is_rerun {
        model.miss(number, round.rule, pair, condition)
      }
    }
  }
}

test "any sitting agrees with a plain model, and can be reloaded at each move" (
  seed: u32,
  sitting: Sitting,
) {
  set_time_limit(2m)
  var drill = Drill(seed), model = Model {}
  for (moves, next_stage) in sitting {
    for move in moves {
      play(edit drill, edit model, move)
      expect json.try_decode<Drill>(json.encode(drill)) == drill
      expect drill.points == model.points and drill.first_tries == model.first_tries
      expect drill.watch_list.traps.map(trap => (trap.nesting, Int(trap.passes)))
        == model.passed_in.map((nesting, rules) => (nesting, min(rules.size, 2)))
      expect drill.watch_list.traps.map(trap => trap.misses) == model.miss_counts.values()
    }

    jump(edit drill, edit model, next_stage)
    expect match drill.exercise.returning {
      some(nesting) => model.passed_in[nesting].size < 2
      none => model.passed_in.all((_, rules) => rules.size >= 2)
    }
  }
}

// In each rule she makes one move or none, so that the list stays short and its nestings come
// often.
type Visits = List<(Move?, Stage)> where it.size <= 12

test "a nesting never comes back in a rule where it last fooled her, or that she has passed since" (
  seed: u32,
  first_miss: (u8, u8),
  visits: Visits,
) {
  set_time_limit(2m)

  // The first two stages have the fewest rules to choose from.
  is_early = each(true, false)
  var drill = Drill(seed), model = Model {}
  play(edit drill, edit model, :miss(first_miss.0, first_miss.1))
  for (move, stage) in visits {
    jump(edit drill, edit model, if is_early { Stage.all[Int(stage) % 2] } else { stage })
    if move is some(made) { play(edit drill, edit model, made) }
  }
}
