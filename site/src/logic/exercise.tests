import ./helpers { case_of, rule_of }

// The colleague has shown A, and B has no pair. She has shown C, taken a hint for D and missed it.
fn half_done() -> Exercise {
  inherited = [case_of("F"), case_of("T")]
  var exercise = Exercise(:oil, Round(rule_of("A or (A and B) or C or D or E"), inherited))
  exercise.flip(2, :second)
  _ = exercise.run()
  exercise.turn_to(3)
  exercise.take_hint()
  exercise.flip(3, :second)
  _ = exercise.run()
  exercise
}

test "the bench turns only to a condition that's open" {
  var exercise = half_done()
  exercise.turn_to(each(0, 1, 2, 3, 5))
  expect exercise == half_done()
  exercise.turn_to(4)
  expect exercise.focus == 4 and exercise.last_run is none
  expect exercise.bench == Pair { first: case_of("FFTT"), second: case_of("FFTT") }
}

test "a save that contradicts itself is refused" {
  saved = json.encode(half_done())
  expect json.try_decode<Exercise>(saved) == half_done()
  (right, wrong) = each(
    (`"count":5`, `"count":4`),
    (`"count":5`, `"count":6`),
    (`"focus":3`, `"focus":0`),
    (`"focus":3`, `"focus":1`),
    (`"focus":3`, `"focus":5`),
    (`"stumbled":[3]`, `"stumbled":[]`),
    (`"same_outcome":3`, `"counts":3`),
    // These lose a colleague's row, lose her pair's row, repeat a number, and would use one again.
    (`[{"switches":1},2],`, ""),
    (`,[{"switches":4},3]`, ""),
    (`[{"switches":4},3]`, `[{"switches":4},2]`),
    (`"last_number":3`, `"last_number":2`),
  )

  expect json.try_decode<Exercise>(saved.replace(right, wrong)) is none
}

test "each part of an exercise reads back as it was saved" (
  system: System,
  returning: Nesting?,
  phase: Phase,
  suspects: Set<Condition>,
  bench: Pair,
) {
  last_drop: LastDrop = each(LastDrop.nothing, LastDrop.tried(3), LastDrop.swapped([1, 2]))
  exercise = Exercise { ..half_done(), system, returning, phase, suspects, bench, last_drop }
  expect json.try_decode<Exercise>(json.encode(exercise)) == exercise
}

// No build has written both, so that takes an edit by hand.
test "a save that has both kinds of message still loads, with one of them" {
  (swapped_out, expected) = each(("[1,2]", LastDrop.swapped([1, 2])), ("[]", LastDrop.tried(3)))
  both = `"hinted":[3],"last_drop":3,"swapped_out":` + swapped_out
  saved = json.encode(half_done()).replace(`"hinted":[3]`, both)
  expect json.decode<Exercise>(saved).last_drop == expected
}

test "a verdict that was saved for another rule isn't shown, and costs no point" {
  saved = json.encode(half_done()).replace("or C", "or not C")
  var exercise = json.decode<Exercise>(saved)
  expect half_done().reported_run()?.verdict == :same_outcome(3)
  expect exercise.reported_run() is none
  run = exercise.run()
  expect run?.verdict == :counts(3) and exercise.round.points() == 2
}

test "a review can't be skipped, changed once it's checked, or gone back to" {
  var exercise = Exercise(:oil, Round(rule_of("A and B"), [case_of("TT")]))
  exercise.finish_review()
  exercise.suspect(0, true)
  exercise.check_review()
  exercise.suspect(1, true)
  expect exercise.phase == :reviewed and exercise.suspects == Set.of([0])
  exercise.finish_review()
  exercise.check_review()
  expect exercise.phase == :testing
}

test "starting from a row after a success turns to the next condition" {
  var exercise = Exercise(:oil, Round(rule_of("A or B"), []))
  exercise.flip(0, :second)
  _ = exercise.run()
  exercise.start_from(case_of("FF"))
  expect exercise.focus == 1 and exercise.reported_run() is none
}

type Step =
  | flip(Condition, Switched)
  | turn_to(Condition)
  | tick(Condition, Bool)
  | check
  | go_on
  | run
  | hint

test "a rule is begun just when she has run, taken a hint, or ticked or checked a review" (
  steps: List<Step>,
) {
  is_handover = each(false, true)
  inherited: List<Case> = if is_handover { [case_of("FTF"), case_of("TTF")] } else { [] }
  var exercise = Exercise(:oil, Round(rule_of("A and (B or C)"), inherited))
  var has_worked = false, ticked = Set<Condition>()
  for step in steps {
    match (exercise.phase, step) {
      (:reviewing, :tick(condition, is_ticked)) => {
        exercise.suspect(condition, is_ticked)
        if is_ticked { ticked.add(condition) } else { ticked.swap_remove(condition) }
      }
      (:reviewing, :check) => exercise.check_review()
      (:reviewed, :go_on) => exercise.finish_review()
      (:testing, :flip(condition, which)) => exercise.flip(condition, which)
      (:testing, :turn_to(condition)) => exercise.turn_to(condition)
      (:testing, :run) => _ = exercise.run()
      (:testing, :hint) => exercise.take_hint()
      else => continue
    }

    if step is :check | :run | :hint { has_worked = true }
    expect exercise.is_begun() == (has_worked or not ticked.is_empty())
  }
}
