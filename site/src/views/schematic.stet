// The rule as a logic diagram, which shows how far a change got and what stopped it.
import ../logic/cases { initial, letter }
import ../logic/diagram { Symbol, lamp_left, lay_out, row_height, symbol_width }
import ../session

// Before a run, the `route` is the way from the tested condition to the outcome. After one, a wire
// that `changed` has `arrived` if the pair counts, and a `holding` wire is one that masks it.
type Signal = idle | route | steady | changed | arrived | holding

fn signal_of(symbol: Symbol) -> Signal {
  run = session.current_run
    else return if symbol.part.uses(session.exercise.focus) { :route } else { :idle }
  if session.masks.any(mask => mask.other_place == symbol.place) { return :holding }
  if symbol.part.outcome(run.pair.first) == symbol.part.outcome(run.pair.second) { return :steady }
  if run.verdict is :counts(_) { :arrived } else { :changed }
}

pub view Schematic() {
  live rule = session.round.rule
  live symbols = lay_out(@rule)
  live height = @rule.inputs().size * row_height

  <svg
    class="schematic"
    viewBox="0 0 {diagram.width} {@height}"
    role="img"
    aria-label="Logic diagram of {@rule}"
  >
    for symbol in @symbols { <Wire symbol={symbol}/> }
    for symbol in @symbols { <Block symbol={symbol}/> }
    if @symbols.last() is some(whole) { <Lamps y={whole.wire_y}/> }
  </svg>
}

view Wire(symbol: Symbol) {
  live start = symbol.left + symbol_width

  <g class="wire wire-{signal_of(symbol).name}">
    <line x1={@start} x2={symbol.wire_end} y1={symbol.wire_y} y2={symbol.wire_y}/>
    if session.current_run is some(run) {
      before = initial(symbol.part.outcome(run.pair.first))
      after = initial(symbol.part.outcome(run.pair.second))
      if before != after {
        <line class="pulse" x1={@start} x2={symbol.wire_end} y1={symbol.wire_y} y2={symbol.wire_y}/>
      }
      <text x={(@start + symbol.wire_end) / 2} y={symbol.wire_y - 12}>
        if before == after { {before} } else { "{before}→{after}" }
      </text>
    }
  </g>
}

view Block(symbol: Symbol) {
  live middle = symbol.left + symbol_width / 2

  <g
    class="block"
    class.source={symbol.part is :input(_)}
    class.tested={symbol.part == :input(session.exercise.focus)}
    class.culprit={session.culprits.any(culprit => symbol.part == :input(culprit))}
    class.shut={session.masks.any(mask => mask.gate_place == symbol.place)}
  >
    <rect
      x={symbol.left}
      y={symbol.top}
      width={symbol_width}
      height={symbol.bottom - symbol.top}
      rx="6"
    />
    <text x={@middle} y={symbol.wire_y}>
      match symbol.part {
        :input(condition) => "{letter(condition)}"
        :negation(_) => "not"
        :group(gate, _) => "{gate.word}"
      }
    </text>
  </g>
}

view Lamps(y: Int) {
  live pair = session.current_run?.pair

  <g class="lamps" transform="translate({lamp_left} {y})">
    <rect y="-31" width="70" height="62" rx="8"/>
    <text class="caption" x="35" y="-42">"OUTCOME"</text>
    <Lamp number={1} top={-27} outcome={@pair.map(it => session.round.rule.outcome(it.first))}/>
    <Lamp number={2} top={2} outcome={@pair.map(it => session.round.rule.outcome(it.second))}/>
  </g>
}

view Lamp(number: Int, top: Int, outcome: Bool?) {
  <g class="lamp" class.lit={outcome == true}>
    <rect x="4" y={top} width="62" height="25" rx="5"/>
    <text x="9" y={top + 13}>
      if outcome is some(value) { "{number} {value}" } else { "{number} ?" }
    </text>
  </g>
}
