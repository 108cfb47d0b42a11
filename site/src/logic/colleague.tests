import ./nesting { Nesting }
import ./round { Round }
import ./writer { Style, write_rule }

test "a colleague's set has cases, no two alike, and leaves out what it's told to" (
  seed: Int,
  style: Style,
  nesting: Nesting?,
) {
  set_time_limit(2m)
  var rng = random.new(seed)
  written = write_rule(edit rng, style, nesting)
  left_out = rng.choice(written.isolable()) else panic("nothing can be asked")
  test_set = unfinished_set(edit rng, written, left_out)

  expect 2 <= test_set.size <= 2 * written.count
  expect Set.of(test_set).size == test_set.size
  expect test_set.all(case => case.fits(written.count))
  round = Round(written.rule, test_set)
  expect round.is_open(left_out) and round.questions.size >= 2

  // The colleague has got something right, if there was anything else to do.
  expect round.questions.size < written.isolable().size or written.isolable().size == 2
}
