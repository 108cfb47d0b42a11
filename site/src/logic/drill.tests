import ./helpers { pair_of, rule_of }
import ./pairs { Pair, find_pair }

fn drill_on(rule: Str, seed: u32 = 1) -> Drill {
  Drill { seed, exercise: Exercise(:oil, Round(rule_of(rule), [])) }
}

fn try_pair(edit drill: Drill, pair: Pair) {
  drill.exercise.start_from(pair.first)
  for condition in pair.differences() { drill.exercise.flip(condition, :second) }
  drill.run()
}

fn finish_round(edit drill: Drill) {
  round = copy drill.exercise.round
  for question in round.questions {
    try_pair(
      edit drill,
      find_pair(round.rule, round.count, question.condition) else panic("no pair"),
    )
  }
}

test "the course has two rounds to a stage, and then goes on for ever" (seed: u32) {
  set_time_limit(2m)
  var drill = Drill(seed), seen = List<Text>(), asked = 0
  for _ in 0..14 {
    round = copy drill.exercise.round
    seen.push(drill.stage.name + if round.inherited.is_empty() { "" } else { "*" })
    asked += round.questions.size
    finish_round(edit drill)
    drill.go_on()
    expect drill.exercise.round.rule != round.rule
  }

  // A star marks a round with a colleague's test set.
  expect seen[..8].join(" ") == "idle idle taxi taxi climb climb handover* handover*"
  expect seen[8..].join(" ") == "crosswind crosswind cruise cruise* cruise cruise*"
  expect drill.points == asked and drill.first_tries == asked
}

test "the nesting that fooled her is asked about in the next two rules" (seed: u32, stage: Stage) {
  set_time_limit(2m)
  var drill = drill_on("(A or B) and not C", seed: seed)
  try_pair(edit drill, pair_of("FFT", "TFT"))
  fooled_by = nestings_around(rule_of("(A or B) and not C"), 0)[1]
  finish_round(edit drill)
  expect drill.points == 3 and drill.first_tries == 2

  for _ in 0..2 {
    drill.start_round(stage)
    round = copy drill.exercise.round
    expect drill.exercise.returning == fooled_by
    expect round.questions.any(
      question => nestings_around(round.rule, question.condition).has(fooled_by)
    )
    finish_round(edit drill)
  }

  drill.start_round(stage)
  expect drill.exercise.returning is none
}

test "running a pair twice counts once" {
  var drill = drill_on("A and (B or C)")
  for _ in 0..2 { try_pair(edit drill, pair_of("FFF", "TFF")) }
  for _ in 0..2 { try_pair(edit drill, pair_of("FTF", "TTF")) }
  expect drill.points == 1 and drill.watch_list.traps.map(trap => trap.misses) == [1]
}

test "experiments on a condition that's been shown change nothing" {
  var drill = drill_on("A and (B or C)")
  try_pair(edit drill, pair_of("FTF", "TTF"))
  try_pair(edit drill, pair_of("FFF", "TFF"))
  try_pair(edit drill, pair_of("FFT", "TFT"))
  expect drill.points == 1 and drill.watch_list.traps.is_empty()
}

test "an unfinished round has no next round" {
  var drill = drill_on("A and (B or C)")
  drill.go_on()
  expect drill == drill_on("A and (B or C)")
}

type Slip = nothing | hint | masked | same_cases | several_differ | masked_on_another

test "a pair is a pass only if no miss or hint on its condition came before it" {
  slip = each(
    Slip.nothing, Slip.hint, Slip.masked, Slip.same_cases, Slip.several_differ,
    Slip.masked_on_another,
  )
  var drill = drill_on("(A or B) and not C")

  // The misses below are at other nestings, so they don't touch this one's passes themselves.
  watched = nestings_around(rule_of("(A or B) and not C"), 0)[1]
  drill.watch_list.record_miss(watched, 0)
  match slip {
    :nothing => {}
    :hint => drill.exercise.take_hint()
    :masked => try_pair(edit drill, pair_of("FTF", "TTF"))
    :same_cases => try_pair(edit drill, pair_of("FFF", "FFF"))
    :several_differ => try_pair(edit drill, pair_of("FFF", "TTF"))
    :masked_on_another => try_pair(edit drill, pair_of("FFF", "FFT"))
  }

  // Turning away and back doesn't give the first try back.
  drill.exercise.turn_to(1)
  try_pair(edit drill, pair_of("FFF", "TFF"))
  earned = if slip is :nothing | :masked_on_another { 1 } else { 0 }
  expect drill.watch_list.traps[0].passes == earned
  expect drill.points == 1 and drill.first_tries == earned
}

test "going round a nesting by a repeated condition's other path isn't a pass" {
  var drill = drill_on("(A and not B) or (A and C)")
  avoided = nestings_around(rule_of("A and not B"), 0)[0]
  drill.watch_list.record_miss(avoided, 0)
  try_pair(edit drill, pair_of("FTT", "TTT"))
  expect drill.first_tries == 1 and drill.watch_list.traps[0].passes == 0
}

test "a drill that the first version saved in the middle of a handover loses nothing" {
  nesting = `{"gate":"all_of","is_negated":false,`
    + `"tested":{"is_negated":false},"masker":{"is_negated":false}}`
  saved = `{"seed":3,"exercise":{"system":"starter","round":{`
    + `"rule":"((A and B) or C) and not D","count":4,`
    + `"inherited":[{"switches":3},{"switches":11},{"switches":7},{"switches":0},{"switches":2}],`
    + `"answers":[{"first":{"switches":1},"second":{"switches":3}}]},"returning":`
    + nesting
    + `,"phase":"testing","suspects":[1],"focus":2,`
    + `"bench":{"first":{"switches":2},"second":{"switches":6}},`
    + `"last_run":{"pair":{"first":{"switches":3},"second":{"switches":7}},`
    + `"verdict":{"same_outcome":2},"was_open":true},"stumbled":[1,2],"hinted":[2]},`
    + `"stage":"handover","round_number":2,"finished":[["idle",1]],`
    + `"watch_list":{"traps":[{"nesting":`
    + nesting
    + `,"misses":2,"passes":0,"scored_in":2,"dealt_in":2}]},"points":4,"first_tries":2}`

  expect json.encode(json.decode<Drill>(saved)) == saved
}
