// The first screen, and its practice maze.
import json
import test_tabs { css, role, wait }
import ./helpers/driver {
  answer, expect_mist_at_once, go_to_mist, leave, opened_gate, wait_for_maze, wait_for_mist,
  wait_for_verdict,
}
import ./helpers/made_up { after_rounds, three_games_and_ten_answers }
import ./helpers/opening { open_page, open_players, open_save }
import ./helpers/sight { canvas_of }
import ./helpers/stored { stored_logbook }

with test_tabs

test "in the maze that's drawn, one gate connects and the other three lead a long way" {
  tab = open_page()
  sight = canvas_of(tab).read()
  expect sight.gates.size == 4
  [right_gate] = sight.connected_gates() else panic("It isn't just one gate that connects.")
  expect sight.paces_from(right_gate)[sight.scarecrow] == 28
  for gate, _ in sight.gates { expect sight.paces_from(gate).any((_, paces) => paces >= 28) }
}

test "the water fills just the paths that its gate leads to, and the page says how it went" {
  set_time_limit(120s)
  tab = open_page()
  canvas = canvas_of(tab)
  sight = canvas.read()
  for gate, _ in sight.gates {
    tab.click("{gate} gate")
    wait(4s)

    // The scarecrow covers its own cell.
    reached = sight.paces_from(gate)
    expected = reached.keys().filter(spot => spot != sight.scarecrow)
    expect canvas.wet_spots().filter(spot => spot != sight.scarecrow).sorted() == expected.sorted()
    expect tab.texts(role(:status))
      == if reached.has(sight.scarecrow) {
        ["Yes! The {gate.lower_ascii()} gate reaches the scarecrow."]
      } else {
        ["The {gate.lower_ascii()} gate is a dead end. The red dots show the way."]
      }
  }
}

test "each arrow key opens the gate on its side" {
  tab = open_page()
  for (key, gate) in [("up", "North"), ("right", "East"), ("down", "South"), ("left", "West")] {
    tab.press(key)
    expect opened_gate(tab) == "{gate} gate"
  }
}

test "trying gates on the first screen doesn't count as an answer" {
  tab = open_save(json.encode(after_rounds(3)))
  tab.click("North gate")
  wait(2s)
  expect tab.is_visible("Go on from maze 4")
}

const practice_hint = "This maze is just for practice. Pick a gate to flood it."

test "the first screen calls its maze practice, and flooding that leaves the waiting one alone" {
  set_time_limit(120s)
  tab = open_players([three_games_and_ten_answers])
  left = go_to_mist(tab)
  tab.click("Home")
  expect tab.texts(css(".hint")) == [practice_hint]
  wait_for_maze(tab)
  tab.click("North gate")
  wait_for_verdict(tab)
  expect_mist_at_once(tab, 11, left)
  expect stored_logbook(tab).at_stake().size == 10
}

test "the first screen calls its maze practice on a first visit, and however a maze was left" {
  set_time_limit(120s)
  tab = open_page()
  expect tab.texts(css(".hint")) == [practice_hint]
  tab.click("Start")
  match each(0..4) {
    0 => {}
    1 => wait_for_maze(tab)
    2 => wait_for_mist(tab)
    else => answer(tab, "North")
  }

  leave(tab)
  expect tab.texts(css(".hint")) == [practice_hint]
}
