// The round's rule, with anything that the trainee should know about it.
import ../logic/cases { conditions, letter }
import ../session
import ./formula { Formula }
import ./traps { Pattern, PatternKey }

pub view RuleCard() {
  live system = session.exercise.system

  // Each new rule takes the focus, which also scrolls a phone back up to it.
  <section class="paper" aria-label="The rule" key={session.rule_in_hand} tabindex="-1" autofocus>
    <header>
      <hgroup>
        <p class="eyebrow">"Rule {session.drill.round_number} · {@system.title}"</p>
        <h2 class="decision">"{@system.decision} when"</h2>
      </hgroup>
      if session.exercise.returning is some(nesting) {
        <p class="returning">
          <span class="eyebrow">"Built around your miss"</span><Pattern nesting={nesting}/>
          <PatternKey/>
        </p>
      }
    </header>
    <Formula/>
    for condition in conditions(session.round.count) {
      if session.round.standing(condition) is not :impossible { continue }
      <p class="impossible muted">
        "{letter(condition)} can’t be shown, so you aren’t asked to. In no row of the truth table does flipping it change the outcome."
      </p>
    }
  </section>
}
