// The nestings that have fooled the trainee, and how near each is to being cleared. Each is a Trap.
import ../logic/nesting { Nesting, Operand }
import ../logic/watch_list { Trap, passes_to_clear }
import ../session

pub view Traps() {
  live traps = session.drill.watch_list.traps
  live due = @traps.filter(trap => not trap.is_cleared())
  live cleared = @traps.filter(trap => trap.is_cleared())

  <section class="paper">
    <h2>"Nestings that fooled you"</h2>
    <p class="muted">
      if @due.is_empty() {
        "None to work on. When one condition masks another, that nesting is noted here, and comes back in new rules."
      } else {
        "These take turns in new rules, until you get through each at the first try in {passes_to_clear} of them."
      }
    </p>
    if not @traps.is_empty() { <PatternKey/> }
    if not @due.is_empty() { <TrapList traps={@due}/> }
    if not @cleared.is_empty() {
      <details><summary>"{@cleared.size} cleared"</summary><TrapList traps={@cleared}/></details>
    }
  </section>
}

view TrapList(traps: List<Trap>) {
  <ul>
    for trap in traps key trap.nesting.description() {
      <li class="trap">
        <Pattern nesting={trap.nesting}/>
        <small>
          "{trap.misses.with_noun("miss", "misses")} · {trap.passes} of {passes_to_clear} clean passes"
        </small>
      </li>
    }
  </ul>
}

// A nesting in miniature, in the colors that it had on the bench.
pub view Pattern(nesting: Nesting) {
  <span class="pattern" role="img" aria-label={nesting.description()}>
    if nesting.is_negated { "not (" }
    <Side operand={nesting.tested} is_masker={false}/>
    " {nesting.gate.word} "
    <Side operand={nesting.masker} is_masker={true}/>
    if nesting.is_negated { ")" }
  </span>
}

pub view PatternKey() {
  <small class="key">
    <span><i></i>" the side you tested"</span>
    <span class="masker"><i></i>" the side that masked it"</span>
  </small>
}

view Side(operand: Operand, is_masker: Bool) {
  <span class.masker={is_masker}>
    if operand.is_negated { "not " }
    if operand.gate is some(gate) {
      "(" <i></i> " {gate.word} " <i></i> ")"
    } else {
      <i></i>
    }
  </span>
}
