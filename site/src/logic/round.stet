// One rule, the conditions that are asked about it, and the credit for showing them.
import ./cases { Case, Condition, ConditionCount, conditions }
import ./pairs { Pair, Verdict, find_pair, find_pair_among, isolates, judge }
import ./rule { Rule }

// `answer` is the pair by which the trainee showed the condition, once she has.
pub data Question { condition: Condition, answer: Pair? = none }

// `inherited` is someone else's test set, and is empty in a round that starts from nothing.
pub type Round {
  pub readonly rule: Rule,
  pub readonly count: ConditionCount,
  pub readonly inherited: List<Case>,
  pub readonly questions: List<Question>,
}
  // Every condition that's asked about has a pair that the switches can be set to.
  claim every question in @questions { has_pair(@rule, @count, question.condition) }
  // Only a pair that counts is ever taken as an answer.
  claim every question in @questions {
    if question.answer is some(pair) { isolates(@rule, pair, question.condition) }
  }

spec fn has_pair(rule: Rule, count: ConditionCount, condition: Condition) -> Bool {
  any pair: Pair { pair.fits(count) and isolates(rule, pair, condition) }
}

spec fn shows(test_set: [Case], rule: Rule, condition: Condition) -> Bool {
  any first in test_set {
    any second in test_set { isolates(rule, Pair { first, second }, condition) }
  }
}

pub fn Round.new(take rule: Rule, count: ConditionCount, take inherited: List<Case>) -> Round {
  // It asks about just those conditions that can be shown, and haven't been.
  claim every condition in 0..count {
    result.is_open(condition)
      == (has_pair(rule, count, condition) and not shows(inherited, rule, condition))
  }

  var questions = List<Question>()
  for condition in 0..count {
    if find_pair(rule, count, condition) is none { continue }
    if find_pair_among(inherited, rule, condition) is none {
      questions.push(Question { condition })
    }
  }

  Round { rule, count, inherited, questions }
}

pub fn Round.is_open(self, condition: Condition) -> Bool { @questions.has(Question { condition }) }

pub fn Round.points(self) -> Int { @questions.count(question => question.answer is not none) }

// Whichever pair shows an open condition earns a point, and nothing else does.
pub spec fn earns_point(round: Round, pair: Pair) -> Bool {
  any condition: Condition {
    round.is_open(condition) and isolates(round.rule, pair, condition)
  }
}

pub fn Round.submit(edit self, pair: Pair) -> Verdict {
  spec earns = earns_point(old self, pair)
  claim @points() == (old self).points() + if earns { 1 } else { 0 }

  // A miss takes nothing away, and no pair uses up the chance to show another condition.
  claim if not earns { identical(self, old self) }
  claim every condition: Condition {
    isolates(old @rule, pair, condition) or @is_open(condition) == (old self).is_open(condition)
  }

  verdict = judge(@rule, pair)
  :counts(condition) = verdict else return verdict
  if @questions.find(Question { condition }) is some(at) { @questions[at].answer = pair }
  verdict
}

pub fn Round.first_open(self) -> Condition? {
  @questions.first_where(question => question.answer is none)?.condition
}

pub fn Round.is_finished(self) -> Bool { @first_open() is none }

// The inherited cases, and then each new one from the trainee's answers.
pub fn Round.test_set(self) -> List<Case> {
  var test_set = @inherited
  for question in @questions {
    if question.answer is some(pair) { test_set = pair.added_to(test_set) }
  }

  test_set
}

pub type Standing = open | answered(Pair) | inherited(Pair) | impossible

pub fn Round.standing(self, condition: Condition) -> Standing {
  if @questions.first_where(question => question.condition == condition) is some(question) {
    return if question.answer is some(pair) { :answered(pair) } else { :open }
  }

  :inherited(find_pair_among(@inherited, @rule, condition) else return :impossible)
}

// The conditions whose pairs in the test set have this case as one half.
pub fn Round.shown_by(self, case: Case) -> List<Condition> {
  conditions(@count).filter(condition => match @standing(condition) {
    :answered(pair) | :inherited(pair) => case == pair.first or case == pair.second
    :open | :impossible => false
  })
}

// The conditions that would change this case's outcome if they alone were flipped.
pub fn Round.could_show(self, case: Case) -> List<Condition> {
  conditions(@count).filter(condition => judge(@rule, Pair.flipping(case, condition)) is :counts(_))
}

// A saved round is played again as it's read, so no saved text can break the claims above.
pub data SavedRound {
  rule: Rule,
  count: ConditionCount,
  inherited: List<Case>,
  answers: List<Pair>,
}

pub Round is StandIn {
  fn stand_in(self) -> SavedRound {
    answers = @questions.filter_map(question => question.answer)
    SavedRound { rule: @rule, count: @count, inherited: @inherited, answers }
  }

  fn from_stand_in(take saved: SavedRound) -> Round? {
    var round = Round(saved.rule, saved.count, saved.inherited)
    for pair in saved.answers { _ = round.submit(pair) }
    round
  }
}
