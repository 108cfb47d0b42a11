// The verdict on the last run.
import icons { Icon }
import ../logic/cases { letter }
import ../logic/feedback { explain }
import ../session

// A verdict stays while the switches are being put right, but fades to show that it's old.
pub view Report() {
  <div role="status">
    if session.exercise.reported_run() is some(run) {
      feedback = explain(session.round.rule, run)
      <div class="report report-{feedback.tone.name}" class.stale={session.current_run is none}>
        match feedback.tone {
          :passed => <Icon name={icons.circle_check}/>
          :masked => <Icon name={icons.eye_off}/>
          :invalid => <Icon name={icons.triangle_alert}/>
        }
        <div>
          <strong>
            if session.current_run is none {
              "Last run: {feedback.title}"
            } else {
              {feedback.title}
            }
          </strong>
          <p>{feedback.detail}</p>
        </div>
        if session.exercise.swap_on_offer() is some(condition) {
          <button class="swap" on.click={session.use_only(run.pair)}>
            "Use only this pair for {letter(condition)}"
          </button>
        }
      </div>
    } else {
      <div class="report">
        <Icon name={icons.toggle_right}/>
        <p>
          "Set two cases that differ only in {letter(session.exercise.focus)} and have different outcomes. You’ll see the outcomes when you run them."
        </p>
      </div>
    }
  </div>
}
