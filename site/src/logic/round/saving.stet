// How a round is saved, and how a save is read.
part of round

// A saved round is played again as it's read, so no saved text can break the claims above. A save
// from before rows kept their numbers has no `rows`, and gets them in the order of its answers.
pub data SavedRound {
  rule: Rule,
  count: ConditionCount,
  inherited: List<Case>,
  answers: List<Pair>,
  rows: Rows? = none,
  counts_as_lean: Bool = false,
  advice: Advice = :unasked,
}

pub Round is StandIn {
  fn stand_in(self) -> SavedRound {
    answers = @questions.filter_map(question => question.answer)
    SavedRound {
      rule: @rule,
      count: @count,
      inherited: @inherited,
      answers,
      rows: @rows,
      counts_as_lean: @counts_as_lean,
      advice: @advice,
    }
  }

  fn from_stand_in(take saved: SavedRound) -> Round? {
    var round = Round.unanswered(saved.count, saved.rule, saved.inherited)
    for pair in saved.answers { _ = round.answer_with(pair) }
    rows = saved.rows else {
      round.note_if_lean()
      return round
    }

    if not round.can_have(rows.numbers.keys()) { return none }
    Round { ..round, rows, counts_as_lean: saved.counts_as_lean, advice: saved.advice }
  }
}

// Whether a set has the colleague's rows, and a pair for each condition that she has shown.
fn Round.can_have(self, test_set: [Case]) -> Bool {
  @inherited.all(case => test_set.has(case)) and @questions.all(question => {
    question.answer is none or find_pair_among(test_set, @rule, question.condition) is not none
  })
}
