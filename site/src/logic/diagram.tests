import random
import ./nesting { Nesting }
import ./writer { Style, write_rule }

test "each wire reaches its own gate, with room for a label, and crosses nothing" (
  seed: Int,
  style: Style,
  nesting: Nesting?,
) {
  var rng = random.new(seed)
  symbols = lay_out(write_rule(edit rng, style, nesting).rule)
  for symbol in symbols {
    start = symbol.left + symbol_width
    expect symbol.wire_end - start >= 26
    for other in symbols {
      is_its_gate = symbol.place.size == other.place.size + 1
        and symbol.place[..other.place.size] == other.place
      touches =
        start <= other.left <= symbol.wire_end and other.top <= symbol.wire_y <= other.bottom
      expect touches == is_its_gate
    }
  }
}
