// How the drill works, its keys, and a way to start it over.
import icons { Icon }
import widgets/dialog
import widgets/shortcuts
import ../session
import ./commands

// Stands beside the first rule until a point is earned.
pub view Welcome() {
  <section class="paper">
    <h2>"Tests that isolate a condition"</h2>
    <Basics/>
  </section>
}

view Basics() {
  <p>
    "Whoever tests an aircraft engine’s controls has to show that each condition in a decision matters by itself. A pair of cases shows that when:"
  </p>
  <ol>
    <li><strong>"exactly one condition differs, "</strong>"and"</li>
    <li><strong>"the outcome changes."</strong></li>
  </ol>
  <p>
    "The catch is masking. One false input settles an “and”, and one true input settles an “or”, whatever your condition does."
  </p>
}

pub view Help() {
  var is_open = false

  action start_over() {
    skip if running

    detail = "Your points, your lean sets and the nestings that fooled you will be forgotten."
    if await dialog.confirm(
      "Start over?",
      detail: detail,
      accept: "Erase my progress",
      is_destructive: true,
    ) {
      @is_open = false
      session.start_over()
    }
  }

  <button class="ghost icon" aria-label="How it works" on.click={@is_open = true}>
    <Icon name={icons.info}/>
  </button>
  if @is_open {
    <dialog.Dialog class="stack" aria-label="Help" on.close={@is_open = false}>
      <h2>"How it works"</h2>
      <Basics/>
      <p>
        "Each condition is worth one point, whichever valid pair you choose and however many tries or hints it takes. The trade calls this kind of coverage unique-cause MC/DC. The rules here are all made up."
      </p>
      <h3>"Trimming a finished set"</h3>
      <p>
        "Each case costs time on the rig, so once a rule is finished you can trim its set, if you like. Run a valid pair to add its cases, and drop the rows that you no longer need. A row stays if it’s a colleague’s, or if a condition would lose its last pair."
      </p>
      <p>
        "When you run a better pair for a condition, “Use only this pair” drops the other rows that are marked with it, apart from any that have to stay."
      </p>
      <p>
        "A set is lean when no complete set is smaller. Each rule whose set gets there counts as one lean set, unless you’ve asked to see a smallest set first. Trimming never changes your points."
      </p>
      <details><summary>"Keys"</summary><shortcuts.Sheet commands={commands.available}/></details>
      <footer>
        <button class="ghost" on.click={start_over()}>"Start over"</button>
        <button class="primary" autofocus on.click={@is_open = false}>"Close"</button>
      </footer>
    </dialog.Dialog>
  }
}
