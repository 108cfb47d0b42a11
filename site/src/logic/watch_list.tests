import ./nesting { Operand }

const plain_or = Nesting {
  gate: :any_of,
  is_negated: false,
  tested: Operand {},
  masker: Operand {},
}

const negated_or = Nesting { ..plain_or, is_negated: true }

test "nestings take turns to come back" {
  var list = WatchList {}
  expect list.deal(1) is none
  list.record_miss(plain_or, 1)
  list.record_miss(negated_or, 1)
  list.record_miss(plain_or, 1)
  expect list.traps.map(trap => trap.misses) == [2, 1]
  expect list.deal(2) == plain_or
  expect list.deal(3) == negated_or
  expect list.deal(4) == plain_or
}

test "a nesting is cleared by passes in two later rounds" {
  var list = WatchList {}
  list.record_miss(plain_or, 1)
  list.record_pass([plain_or], 1)
  list.record_pass([plain_or], 2)
  list.record_pass([plain_or], 2)
  list.record_pass([negated_or], 3)
  expect list.traps[0].passes == 1 and list.is_due(plain_or)
  list.record_pass([plain_or], 4)
  list.record_pass([plain_or], 5)
  expect list.deal(6) is none
}

test "a new miss starts the passes again" {
  var list = WatchList { traps: [Trap { nesting: plain_or, passes: each(1, 2), scored_in: 3 }] }
  list.record_miss(plain_or, 3)
  expect list.traps[0].passes == 0 and list.deal(4) == plain_or
}
