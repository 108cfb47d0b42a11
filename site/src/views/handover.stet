// The first half of a handover: finding the gaps in a colleague's test set.
import icons { Icon }
import ../logic/cases { Condition, conditions, letter }
import ../logic/review { finding }
import ../session
import ./case_table { CaseTable }
import ./formula { Letter }

pub view Handover() {
  live cases = session.round.test_set()
  live is_checked = session.exercise.phase is :reviewed
  live shows = if @is_checked { @cases.map(case => session.round.shown_by(case)) } else { [] }

  <section class="paper handover" aria-label="Review">
    <hgroup>
      <h3>"Find the gaps in {session.author}’s test set"</h3>
      <p class="muted">
        "{session.author} went off shift before finishing. Tick each condition that has no valid pair among these rows."
      </p>
    </hgroup>
    <div class="sheets">
      <CaseTable label="{session.author}’s test set" rows={session.round.rows} shows={@shows}/>
      <div class="suspects" aria-live="polite">
        for condition in conditions(session.round.count) {
          <Suspect condition={condition} is_checked={@is_checked}/>
        }
      </div>
    </div>
    <footer class="row">
      if @is_checked {
        <button class="primary end" autofocus on.click={session.go_on()}>
          "Fill the gaps" <Icon name={icons.arrow_right}/>
        </button>
      } else {
        <button
          class="primary"
          disabled={session.exercise.suspects.is_empty()}
          on.click={session.check_review()}
        >
          "Check my review"
        </button>
      }
    </footer>
  </section>
}

view Suspect(condition: Condition, is_checked: Bool) {
  live is_ticked = session.exercise.suspects.has(condition)
  live is_impossible = session.round.standing(condition) is :impossible

  <label class="suspect">
    <input
      type="checkbox"
      aria-label="{letter(condition)} has no pair"
      checked={@is_ticked}
      disabled={is_checked or @is_impossible}
      on.change={session.suspect(condition, checked)}
    />
    <Letter condition={condition}/>
    <span class="about">
      {session.exercise.system.name_of(condition)}
      if is_checked or @is_impossible { <small>{finding(session.round, condition)}</small> }
    </span>
    if is_checked and not @is_impossible {
      if @is_ticked == session.round.is_open(condition) {
        <span class="badge success">"Right"</span>
      } else {
        <span class="badge danger">
          if @is_ticked { "Not a gap" } else { "Missed" }
        </span>
      }
    }
  </label>
}
