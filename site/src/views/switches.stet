// The switches that set the two test cases.
import icons { Icon }
import ../logic/cases { Case, Condition, initial, letter }
import ../session
import ./formula { Letter }

// There's a row for each time that a condition is written, to line up with its wire.
pub view Switches() {
  live inputs = session.round.rule.inputs()

  <div class="switches" role="group" aria-label="Switches">
    <div class="switch-row heading" aria-hidden="true">
      <span>"Condition"</span><span>"Case 1"</span><span>"Both"</span><span>"Case 2"</span>
    </div>
    for row, condition in @inputs key row {
      if @inputs.find(condition) == row {
        <SwitchRow condition={condition}/>
      } else {
        <div class="switch-row repeat">
          <span class="name"><Letter condition={condition}/>"again"</span>
        </div>
      }
    }
  </div>
}

view SwitchRow(condition: Condition) {
  live bench = session.exercise.bench

  <div
    class="switch-row"
    class.tested={condition == session.exercise.focus}
    class.culprit={session.culprits.has(condition)}
    class.differs={@bench.differs_in(condition)}
  >
    <span class="name">
      <Letter condition={condition}/>{session.exercise.system.name_of(condition)}
    </span>
    <Switch
      condition={condition}
      case={@bench.first}
      number={1}
      on.flip={session.flip(condition, :first)}
    />
    <button
      class="plain both"
      aria-label="Flip {letter(condition)} in both cases"
      on.click={session.flip(condition, :both)}
    >
      <Icon name={icons.chevrons_left_right}/>
    </button>
    <Switch
      condition={condition}
      case={@bench.second}
      number={2}
      on.flip={session.flip(condition, :second)}
    />
  </div>
}

view Switch(condition: Condition, case: Case, number: Int, on.flip) {
  <button
    class="plain toggle"
    role="switch"
    aria-checked={case.is_on(condition)}
    aria-label="{letter(condition)} in case {number}"
    on.click={on.flip()}
  >
    <span class="knob">{initial(case.is_on(condition))}</span>
  </button>
}
