// The stages of the course, any of which can be jumped to, and the debrief at its end.
import icons { Icon }
import widgets/dialog
import ../logic/stages { Stage, rounds_per_stage }
import ../session

action jump_to(stage: Stage) {
  skip if running

  if stage == session.drill.stage { return }
  leaving = copy session.rule_in_hand
  session.start_round_unless_under_way(stage)
  if session.rule_in_hand != leaving { return }

  detail = "You keep your points, but you can’t come back to this rule."
  agrees = await dialog.confirm("Leave this rule unfinished?", detail: detail, accept: "Leave it")

  // Another tab may have gone on to a rule that she wasn't asked about.
  if agrees and session.rule_in_hand == leaving { session.start_round(stage) }
}

pub view Course() {
  <nav class="course" aria-label="Stages">
    for stage in Stage.all {
      done = min(session.drill.finished_in(stage), rounds_per_stage)
      <button
        class="plain stage"
        aria-label={stage.title}
        aria-current={if stage == session.drill.stage { "step" } else { "false" }}
        on.click={jump_to(stage)}
      >
        <span class="track"><span style.width="{100 * done / rounds_per_stage}%"></span></span>
        <b>{stage.title}</b>
        <small>{stage.topic}</small>
      </button>
    }
  </nav>
}

pub view Debrief() {
  live drill = session.drill

  <section class="paper debrief">
    <h2 class="row"><Icon name={icons.plane}/>"Course complete"</h2>
    <p>
      "You’ve isolated {@drill.points} conditions, {@drill.first_tries} of them at the first try. Cruise keeps writing rules for as long as you like."
    </p>
  </section>
}
