// Lays a rule out as a logic diagram, with its conditions on the left and its outcome on the right.
// A gate is as tall as it needs to be to reach its inputs, so every wire is straight.
import ./rule { Place, Rule }

// These are in pixels. bench.css has the same width and row height, to line the switches up.
pub const width = 500
pub const row_height = 48
pub const symbol_width = 34
pub const lamp_left = 428

const symbol_reach = 13

// One part of the rule. Its wire leaves from its right side at `wire_y`, and runs to `wire_end`.
pub data Symbol {
  key place: Place,
  part: Rule,
  left: Int,
  top: Int,
  bottom: Int,
  wire_y: Int,
  wire_end: Int,
}

// Each symbol comes after its inputs, so the last one is the whole rule.
pub fn lay_out(rule: Rule) -> List<Symbol> {
  var sheet = Sheet { column_width: lamp_left / (rule.depth() + 1) }
  _ = sheet.add(rule, [], lamp_left)
  sheet.symbols
}

type Sheet { column_width: Int, rows: Int = 0, symbols: List<Symbol> = [] }

// Returns how far down the part's wire is.
fn Sheet.add(edit self, part: Rule, place: [Int], wire_end: Int) -> Int {
  left = part.depth() * @column_width
  var pins = List<Int>()
  match part {
    :input(_) => {
      pins.push(@rows * row_height + row_height / 2)
      @rows += 1
    }
    :negation(inner) => pins.push(@add(inner, place + [0], left))
    :group(_, inputs) => for i, input in inputs { pins.push(@add(input, place + [i], left)) }
  }

  (first, last) = (pins[0], pins[pins.size - 1])
  wire_y = (first + last) / 2
  (top, bottom) = (first - symbol_reach, last + symbol_reach)
  @symbols.push(Symbol { place, part: copy part, left, top, bottom, wire_y, wire_end })
  wire_y
}
