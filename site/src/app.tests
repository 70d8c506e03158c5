import test_tabs { open_tab, wait }
import ./sight { canvas_of }

with test_tabs

test "in the maze that's drawn, one gate connects and the other three lead a long way" {
  tab = open_tab("/")
  tab.set_frame_rate(5)
  wait(2s)
  sight = canvas_of(tab).read()
  expect sight.gates.size == 4
  [right_gate] = sight.connected_gates() else panic("It isn't just one gate that connects.")
  expect sight.paces_from(right_gate)[sight.scarecrow] == 28
  for gate, _ in sight.gates { expect sight.paces_from(gate).any((_, paces) => paces >= 28) }
}
