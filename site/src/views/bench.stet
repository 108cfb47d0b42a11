// The test bench, where a pair of cases is set up and run.
import icons { Icon }
import ../logic/cases { letter }
import ../logic/hint { hint }
import ../session
import ./formula { Letter }
import ./report { Report }
import ./schematic { Schematic }
import ./switches { Switches }

pub view Bench() {
  live focus = session.exercise.focus

  <section class="bench dark" aria-label="Test bench" tabindex="-1">
    <header>
      <h3 class="tested">"Show that " <Letter condition={@focus}/> " matters by itself"</h3>
      <Questions/>
    </header>
    <div class="rig"><Switches/><Schematic/></div>
    <Report/>
    <footer>
      <button class.primary={session.round.is_open(@focus)} on.click={session.run()}>
        <Icon name={icons.play}/>"Run both cases"
      </button>
      if not session.round.is_open(@focus) {
        <div class="onward">
          if session.fewer_cases is some(fewest) {
            <p class="could-trim">
              "Your {session.round.rows.numbers.size} cases could be trimmed to {fewest}."
            </p>
          }
          <button class="primary" autofocus on.click={session.go_on()}>
            if session.round.is_finished() { "Next rule" } else { "Next condition" }
            <Icon name={icons.arrow_right}/>
          </button>
        </div>
      } else if session.exercise.hinted.has(@focus) {
        <p class="hint" tabindex="-1" autofocus>
          {hint(session.round.rule, session.round.count, @focus)}
        </p>
      } else {
        <button class="ghost" on.click={session.take_hint()}>
          <Icon name={icons.lightbulb}/>"Hint"
        </button>
      }
    </footer>
  </section>
}

view Questions() {
  <div class="questions" role="group" aria-label="Conditions to show">
    for question in session.round.questions key question.condition {
      name = letter(question.condition)
      if question.answer is none {
        <button
          class="plain question"
          aria-label="Work on {name}"
          aria-pressed={question.condition == session.exercise.focus}
          on.click={session.turn_to(question.condition)}
        >
          {name}
        </button>
      } else {
        <span class="question shown" role="img" aria-label="{name} is shown">
          {name}<Icon name={icons.check}/>
        </span>
      }
    }
  </div>
}
