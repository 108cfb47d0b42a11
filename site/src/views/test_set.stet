// The round's test set so far, and the truth table once the set is complete.
import icons { Icon }
import widgets/dialog
import ../logic/cases { all_cases }
import ../logic/feedback { refusal, steps_to_smallest, swap_report }
import ../logic/rows { Rows }
import ../session
import ./case_table { CaseTable }

pub view TestSet() {
  live cases = session.round.test_set()

  <section class="paper test-set">
    <h2>
      if session.round.inherited.is_empty() {
        "Your test set"
      } else {
        "Complete {session.author}’s test set"
      }
    </h2>
    if @cases.is_empty() {
      <p class="muted">"Each pair that counts is added here."</p>
    } else {
      <CaseTable
        label="Test set"
        rows={session.round.rows}
        shows={@cases.map(case => session.round.shown_by(case))}
      >
        view actions(number, case) {
          <button
            class="plain row-action"
            aria-label="Start from row {number}"
            on.click={session.start_from(case)}
          >
            <Icon name={icons.files}/>
          </button>
          if session.round.offers_drop(case) {
            <button
              class="plain row-action"
              aria-label="Drop row {number}"
              on.click={session.drop_row(number)}
            >
              <Icon name={icons.trash_2}/>
            </button>
          }
        }
      </CaseTable>
      if not session.round.is_finished() {
        <p class="muted">
          "To build on a row, copy it to the bench with the button by its number."
        </p>
      }
    }
    if session.round.is_finished() {
      <Trimming/>
      <EveryPair/>
    }
  </section>
}

view Trimming() {
  live steps = if session.round.advice is :in_view { steps_to_smallest(session.round) } else { [] }

  // It takes the focus when its button goes.
  <div class="trimming" role="status" tabindex="-1">
    if refusal(session.exercise) is some(reason) { <p class="alert warning refusal">{reason}</p> }
    if swap_report(session.exercise) is some(report) { <p class="alert swapped">{report}</p> }
    <p class="success">
      "The set is complete, with {session.round.rows.numbers.size} cases. "
      if session.fewer_cases is some(fewest) {
        "It can be done in {fewest}."
      } else {
        "That's the fewest possible."
      }
    </p>
    if session.fewer_cases is none { return }
    <p class="muted">"Run a valid pair to add its cases, and drop the rows that you don’t need."</p>
    if @steps.is_empty() {
      <button on.click={session.ask_for_smallest()}>"Show a smallest set"</button>
      if not session.round.counts_as_lean {
        <small class="muted">"If you look, this rule won’t count as a lean set."</small>
      }
    } else {
      <div class="advice">
        <b>"To reach a smallest set"</b>
        for step in @steps { <p>{step}</p> }
      </div>
    }
  </div>
}

// It's drawn only for a finished rule, so her asking for the table is forgotten along with that.
view EveryPair() {
  var is_open = false

  <button on.click={@is_open = true}>"See every valid pair"</button>
  if @is_open { <TruthTable on.close={@is_open = false}/> }
}

view TruthTable(on.close) {
  live rows = all_cases(session.round.count)

  <dialog.Dialog class="stack" aria-label="Truth table" on.close={on.close()}>
    <h2>"{session.round.rule}"</h2>
    <p>
      "Take any row of the truth table, and flip a condition that’s listed under “Shows”. That makes a valid pair, and they all earn the same point."
    </p>
    <CaseTable
      label="Truth table"
      rows={Rows(@rows)}
      shows={@rows.map(case => session.round.could_show(case))}
    />
    <footer><button on.click={on.close()}>"Close"</button></footer>
  </dialog.Dialog>
}
