import json
import test_tabs { BrowserTab, css, role, wait }
import ../helpers/driver { answer, gate_names, look, opened_gate, score, tally, wait_for_verdict }
import ../helpers/made_up { play_rounds }
import ../helpers/opening { open_report, open_save }
import ../helpers/sight { all_spots, canvas_of }
import ../helpers/stored { all_stored, pinned_logbook }
import ../rules/logbook { Logbook }

with test_tabs

test "the bars show each look, and the report opens on the miss that had the longest" {
  var book = Logbook()
  book.start(1)
  play_rounds(edit book, 1, _ => (4000, true))
  play_rounds(edit book, 1, _ => (1000, false))
  play_rounds(edit book, 1, _ => (3000, false))
  play_rounds(edit book, 29, _ => (2000, true))
  tab = open_report(book.finished)
  heights = tab.bounding_boxes(css(".looks span")).map(box => box.height)
  expect heights.map(height => (4.0 * height / heights[0]).round_to(1))
    == [4.0, 1.0, 3.0] + List.filled(29, 2.0)
  expect tab.count(css(".looks .wrong")) == 2
  expect tab.attribute("Maze 3, 3.00 s, wrong", "aria-pressed") == "true"

  for _ in 0..3 { tab.click("Earlier maze") }
  expect tab.texts(css(".caption p"))[0].starts_with("Maze 32 had")
  tab.click("Later maze")
  expect tab.attribute("Maze 1, 4.00 s, right", "aria-pressed") == "true"
}

test "a replay is the maze that was played, flooded from the gate that was picked" {
  set_time_limit(120s)
  var book = Logbook()
  book.start(1)
  play_rounds(edit book, 31, order => (2000, order.rank != :third))
  tab = open_save(json.encode(book))
  tab.click("Go on from maze 32")
  look_time = tally(tab).look
  sight = look(tab)
  gate = sight.wrong_gate()
  answer(tab, gate)
  tab.click("See your report")
  tab.click(css(".looks button:first-child"))
  tab.click(css(".looks button:last-child"))
  wait(3s)
  expect canvas_of(tab).wet_spots().sorted() == sight.paces_from(gate).keys().sorted()

  caption = tab.texts(role(:status))[0]
  expect caption.starts_with("Maze 32 had {sight.summary()}.")
  expect caption.ends_with(
    "After {look_time} you picked {gate.lower_ascii()}, which was a dead end."
  )
}

// The route's dots are the same red, but don't reach this far from a cell's middle on a slant.
fn red_crosses(tab: BrowserTab) -> Int {
  canvas = canvas_of(tab)
  all_spots().count(spot => [(0.11, 0.11), (0.11, -0.11)].all(((x, y)) => {
    color = canvas.color(spot, x, y)
    color.r > 150 and color.g < 90 and color.b < 70
  }))
}

test "the red crosses are explained beside just the replays that have them" {
  set_time_limit(120s)
  var book = Logbook()
  book.start(1)
  play_rounds(edit book, 32, order => (2000, order.rank != :third))
  tab = open_report(book.finished)
  note = "Each red cross marks a dead end that forks off the dotted route."
  for is_forked in [true, false] {
    maze = book.latest_trials().find_where(trial => trial.order.recipe.is_forked == is_forked)
      else panic("There's no such maze.")
    tab.click(css(".looks button:nth-child({maze + 1})"))
    for gate in gate_names {
      tab.click("{gate} gate")
      wait(4s)
      has_crosses = is_forked and tab.is_visible(css(".gate.wrong"))
      expect red_crosses(tab) == (if has_crosses { 4 } else { 0 })
      expect tab.is_visible(note) == has_crosses
    }
  }
}

test "each maze of a game that the page once saved still replays, beside its own caption" {
  set_time_limit(300s)
  tab = open_save(pinned_logbook)
  tab.click("See your last report")
  expect score(tab) == "9 of 32"

  tab.click(css(".looks button:first-child"))
  for i in 0..32 {
    gate = gate_names[i % 4]
    expect opened_gate(tab) == "{gate} gate"
    wait_for_verdict(tab)
    outcome = if tab.is_visible(css(".gate.right")) { "right" } else { "a dead end" }
    caption = tab.texts(css(".caption p"))[0]
    expect caption.starts_with("Maze {i + 1} had")
    expect caption.ends_with("you picked {gate.lower_ascii()}, which was {outcome}.")
    tab.click("Later maze")
  }
}

test "a replay's other gates open by a click but not by a key, and that changes no answer" {
  set_time_limit(120s)
  tab = open_save(pinned_logbook)
  tab.click("See your last report")
  tab.click(css(".looks button:nth-child(4)"))
  wait(4s)
  (stored, from_west) = (all_stored(tab), canvas_of(tab).wet_spots())
  for key in ["up", "right", "down", "left"] {
    tab.press(key)
    expect opened_gate(tab) == "West gate"
  }

  tab.click("North gate")
  wait(4s)
  from_north = canvas_of(tab).wet_spots()
  expect opened_gate(tab) == "North gate" and from_north.any(((_, row)) => row == 0)
  expect not from_west.is_empty() and not from_north.any(spot => from_west.has(spot))
  expect tab.has_text(css(".caption p"), "you picked west")
  expect score(tab) == "9 of 32" and all_stored(tab) == stored
}
