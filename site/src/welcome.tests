import test_tabs { css, role, wait }
import ./helpers/opening { open_page }
import ./helpers/sight { canvas_of }

with test_tabs

test "in the maze that's drawn, one gate connects and the other three lead a long way" {
  tab = open_page()
  sight = canvas_of(tab).read()
  expect sight.gates.size == 4
  [right_gate] = sight.connected_gates() else panic("It isn't just one gate that connects.")
  expect sight.paces_from(right_gate)[sight.scarecrow] == 28
  for gate, _ in sight.gates { expect sight.paces_from(gate).any((_, paces) => paces >= 28) }
}

test "the water fills just the paths that its gate leads to, and the page says how it went" {
  set_time_limit(120s)
  tab = open_page()
  canvas = canvas_of(tab)
  sight = canvas.read()
  for gate, _ in sight.gates {
    tab.click("{gate} gate")
    wait(4s)

    // The scarecrow covers its own cell.
    reached = sight.paces_from(gate)
    expected = reached.keys().filter(spot => spot != sight.scarecrow)
    expect canvas.wet_spots().filter(spot => spot != sight.scarecrow).sorted() == expected.sorted()
    expect tab.texts(role(:status))
      == if reached.has(sight.scarecrow) {
        ["Yes! The {gate.lower_ascii()} gate reaches the scarecrow."]
      } else {
        ["The {gate.lower_ascii()} gate is a dead end. The red dots show the way."]
      }
  }
}

test "each arrow key opens the gate on its side" {
  tab = open_page()
  for (key, gate) in [("up", "North"), ("right", "East"), ("down", "South"), ("left", "West")] {
    tab.press(key)
    expect tab.attribute(css(".gate.opened"), "aria-label") == "{gate} gate"
  }
}
