// The round's test set so far, and the truth table once the set is complete.
import widgets/dialog
import ../logic/cases { all_cases }
import ../session
import ./case_table { CaseTable }

pub view TestSet() {
  var shows_truth_table = false
  live cases = session.round.test_set()

  <section class="paper test-set">
    <h2>"Your test set"</h2>
    if @cases.is_empty() {
      <p class="muted">
        "Engine software has to be tested to show that each condition in a decision matters by itself. Each pair that shows one is added here."
      </p>
    } else {
      <CaseTable
        label="Test set"
        cases={@cases}
        shows={@cases.map(case => session.round.shown_by(case))}
      />
    }
    if session.round.is_finished() {
      <p class="success">"The set is complete, with {@cases.size} cases."</p>
      <button on.click={@shows_truth_table = true}>"See every valid pair"</button>
      if @shows_truth_table { <TruthTable on.close={@shows_truth_table = false}/> }
    }
  </section>
}

view TruthTable(on.close) {
  live rows = all_cases(session.round.count)

  <dialog.Dialog aria-label="Truth table" on.close={on.close()}>
    <h2>"{session.round.rule}"</h2>
    <p>
      "Take any row of the truth table, and flip a condition that’s listed under “Shows”. That makes a valid pair, and they all earn the same point."
    </p>
    <CaseTable
      label="Truth table"
      cases={@rows}
      shows={@rows.map(case => session.round.could_show(case))}
    />
    <footer><button on.click={on.close()}>"Close"</button></footer>
  </dialog.Dialog>
}
