import random
import ./cases { all_cases }
import ./pairs { judge }
import ./writer { Style, write_rule }

test "a hint can be followed, and any way of following it counts" (seed: Int, style: Style) {
  set_time_limit(2m)
  var rng = random.new(seed)
  written = write_rule(edit rng, style, none)
  for condition in written.isolable() {
    wanted = needs(written.rule, written.count, condition)
    ways =
      all_cases(written.count).filter(case => wanted.all(it => it.part.outcome(case) == it.value))
    expect not ways.is_empty()
    expect ways.all(case => judge(written.rule, Pair.flipping(case, condition)) is :counts(_))
  }
}
