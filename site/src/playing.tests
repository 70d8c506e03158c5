import test_tabs { BrowserTab, becomes_true, css, wait }
import ./helpers/driver {
  answer, expect_look_as_promised, heading, look, prompt, tally, wait_for_maze, wait_for_mist,
  wait_for_verdict,
}
import ./helpers/opening { open_page }
import ./helpers/sight { all_spots, canvas_of }

with test_tabs

fn open_new_game() -> BrowserTab {
  tab = open_page()
  tab.click("Start")
  tab
}

test "each verdict, and the tally, agree with the maze that was drawn" {
  set_time_limit(120s)
  tab = open_new_game()
  steps = [(true, "1", "1"), (true, "2", "2"), (false, "2", "0"), (true, "3", "1")]
  for i, (is_right, right, in_a_row) in steps {
    expect heading(tab) == "Maze {i + 1} of 32"
    sight = look(tab)
    answer(tab, if is_right { sight.right_gate() } else { sight.wrong_gate() })
    expect prompt(tab)
      == if is_right {
        "You found the scarecrow!"
      } else {
        "A dead end. It was {sight.right_gate().lower_ascii()}."
      }

    expect tab.texts(css(".prompt p")) == ["The route had {sight.summary()}."]
    expect heading(tab) == "Maze {i + 1} of 32"
    expect tally(tab).right == right and tally(tab).in_a_row == in_a_row
    tab.click("Next maze")
  }

  expect tab.count(css(".cob .right")) == 3 and tab.count(css(".cob .wrong:nth-child(3)")) == 1
}

test "after a wrong answer, red dots mark the route" {
  tab = open_new_game()
  sight = look(tab)
  answer(tab, sight.wrong_gate())
  wait(1s)
  canvas = canvas_of(tab)
  dotted = all_spots().filter(spot => [(0.0, 0.0), (0.08, 0.0), (0.0, 0.08)].all(((x, y)) => {
    color = canvas.color(spot, x, y)
    (color.r, color.g, color.b) == (180, 50, 31)
  }))

  expect dotted.sorted() == sight.route()[1..].sorted()
}

test "a maze stands for as long as the page says, and then nothing shows through the mist" {
  set_time_limit(120s)
  tab = open_new_game()
  expect_look_as_promised(tab)

  // Corn and earth both have little blue in them. These are all the places where walls could meet.
  canvas = canvas_of(tab)
  inner = all_spots().filter(spot => spot.0 < 14 and spot.1 < 14)
  expect inner.all(spot => canvas.color(spot, 0.5, 0.5).b >= 180)
}

test "gates do nothing until the mist is down" {
  tab = open_new_game()
  tab.press("up")
  wait_for_maze(tab)
  expect tab.is_disabled("North gate")
  tab.press("up")
  wait_for_mist(tab)
  expect tab.is_enabled("North gate") and tab.count(css(".gate.opened")) == 0
}

test "an answer can't be changed or skipped, and the tally waits for the water" {
  tab = open_new_game()
  sight = look(tab)
  wait_for_mist(tab)
  tab.press("space")
  tab.click("{sight.right_gate()} gate")
  for key in ["up", "down", "left", "right", "space"] { tab.press(key) }
  expect tally(tab).right == "0" and tab.is_disabled("Next maze")
  wait_for_verdict(tab)
  expect prompt(tab) == "You found the scarecrow!" and tally(tab).right == "1"
  expect tab.count(css(".cob .right, .cob .wrong")) == 1
}

test "Space, Enter and a click on the field each go on by one maze, however often they're done" {
  set_time_limit(120s)
  tab = open_new_game()
  for i, key in ["space", "enter"] {
    answer(tab, "North")
    tab.press(key)
    tab.press(key)
    expect heading(tab) == "Maze {i + 2} of 32"
  }

  answer(tab, "North")
  tab.click(css(".go-on"))
  expect heading(tab) == "Maze 4 of 32"

  // A click on the words takes the focus off the button.
  answer(tab, "North")
  tab.click(css("h1"))
  tab.press("space")
  expect heading(tab) == "Maze 5 of 32"
}

test "leaving the tab during a look costs nothing, and doesn't give a second look at that maze" {
  set_time_limit(120s)
  tab = open_new_game()
  first = look(tab)
  tab.hide()
  wait(3s)
  tab.show()
  wait(500ms)
  expect prompt(tab) == "That look was interrupted" and tab.is_disabled("North gate")
  tab.click("Next maze")
  expect heading(tab) == "Maze 1 of 32" and look(tab).route() != first.route()
}

test "leaving the tab for under half a second interrupts the look too" {
  tab = open_new_game()
  wait_for_maze(tab)
  tab.set_frame_rate(20)
  wait(300ms)
  tab.hide()
  wait(400ms)
  tab.show()
  wait(100ms)
  expect prompt(tab) == "That look was interrupted"
}

// Tries this before the look, during it and after it.
fn expect_only_a_look_is_spoiled_by(lose_sight: fn(BrowserTab)) {
  field = each("A field of shoots", "A corn maze", "A field under mist")
  tab = open_new_game()
  expect becomes_true(9s, () => tab.attribute(css("canvas"), "aria-label") == field)
  lose_sight(tab)
  expect becomes_true(9s, () => prompt(tab) != "Eyes on the scarecrow")
  expect prompt(tab)
    == if field == "A corn maze" { "That look was interrupted" } else { "Which gate?" }
}

test "however briefly the tab is left, a round is spoiled just if its maze was standing" {
  set_time_limit(300s)
  expect_only_a_look_is_spoiled_by(tab => {
    tab.hide()
    wait(each(1ms, 200ms, 1m))
    tab.show()
  })
}

test "if the browser loses the canvas, a round is spoiled just if its maze was standing" {
  set_time_limit(120s)
  expect_only_a_look_is_spoiled_by(tab => tab.fire_event(css("canvas"), "contextlost"))
}

// How many of the places between two shoots have corn on them.
fn walls_showing(tab: BrowserTab) -> Int {
  canvas = canvas_of(tab)
  all_spots().filter(spot => spot.0 < 14).count(spot => {
    color = canvas.color(spot, 0.5, 0.25)
    color.g > color.r
  })
}

test "the shoots give away none of the maze's walls before the look" {
  tab = open_new_game()
  wait(750ms)
  expect walls_showing(tab) == 0
  wait(750ms)
  expect walls_showing(tab) > 50
}
