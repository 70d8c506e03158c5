import test_tabs { BrowserTab, css }
import ./helpers/driver { answer, gate_names, rename_player, score, wait_for_mist, who }
import ./helpers/made_up { games_by, middling_eye }
import ./helpers/opening { open_page, open_report }
import ./helpers/sight { canvas_of }

with test_tabs

fn is_in_view(tab: BrowserTab, target: Str, width: Int, height: Int) -> Bool {
  box = tab.bounding_box(target)
  box.x >= 0.0
    and box.y >= 0.0
    and box.x + box.width <= F64(width)
    and box.y + box.height <= F64(height)
}

test "a game needs no scrolling on a phone, a tablet or a laptop" {
  set_time_limit(120s)
  (width, height) = each((360, 640), (390, 750), (740, 350), (820, 1100), (1280, 680))
  tab = open_page()
  tab.resize(width, height)
  tab.click("Start")
  expect is_in_view(tab, css("canvas"), width, height)
  answer(tab, "North")
  for target in [css("canvas"), css("h1"), "Next maze"] {
    expect is_in_view(tab, target, width, height)
  }

  expect not tab.overflows_horizontally(css("html"))
}

test "a name of 20 wide letters shows on every screen of a phone, and pushes nothing out of view" {
  set_time_limit(120s)
  name = "W".repeat(20)
  tab = open_report(games_by([middling_eye]))
  tab.resize(360, 640)
  tab.click("Home")
  rename_player(tab, "Player 1", name)
  for (button, target) in [
    ("Players", "Add player"),
    ("Forget {name}", "Forget them"),
    ("Cancel", "Close"),
    ("Close", "Start"),
    ("See your last report", "Home"),
    ("Play again", "Next maze"),
  ] {
    tab.click(button)
    expect is_in_view(tab, target, 360, 640) and is_in_view(tab, css(".who"), 360, 640)
    expect who(tab) == name and not tab.overflows_horizontally(css("html"))
  }
}

test "the report opens at its top, and fits the width of a phone" {
  tab = open_report(games_by([middling_eye]))
  expect is_in_view(tab, "Home", 1280, 800)
  tab.resize(360, 640)
  expect not tab.overflows_horizontally(css("html"))
  last_column = tab.bounding_box(css("th:last-child"))
  expect last_column.x + last_column.width <= 360.0
}

test "on a phone, the replays come after the speed, and before the kinds and Forget my games" {
  set_time_limit(120s)
  tab = open_report(games_by(List.filled(each(1, 2), middling_eye)))

  tab.resize(360, 640)
  boxes = [css("h1"), css("canvas"), css(".replays"), css(".kinds"), "Forget my games"].map(
    target => tab.bounding_box(target)
  )
  for i in 1..boxes.size { expect boxes[i - 1].y + boxes[i - 1].height <= boxes[i].y }
  expect not tab.overflows_horizontally(css("html"))
}

test "the replays can be stepped through on a phone that's on its side" {
  tab = open_report(games_by([middling_eye]))
  tab.resize(740, 350)
  tab.click("Later maze")
  expect tab.has_text(css(".caption p"), "Maze 32 had")
}

test "whatever the window's shape, each of the report's controls can be scrolled to" {
  set_time_limit(300s)
  tab = open_report(games_by([middling_eye]))
  controls: List<Text> = ["Home", "South gate", "Later maze", "Play again", "Forget my games"]
  for width in [360, 740, 1280] {
    for height in [300, 400, 500, 600, 900] {
      tab.resize(width, height)
      for control in controls {
        tab.hover(control)
        box = tab.bounding_box(control)
        expect 0.0 < box.y + box.height / 2.0 < F64(height)
      }
    }
  }
}

test "random clicks and reloads break nothing" {
  set_time_limit(120s)
  tab = open_report(games_by([middling_eye]))
  tab.run_random_steps(60)
}

test "the sound stays off once it's turned off" {
  tab = open_page()
  expect tab.attribute("Sound", "aria-pressed") == "true"
  tab.click("Sound")
  tab.reload()
  expect tab.attribute("Sound", "aria-pressed") == "false"
}

test "Space on the sound button doesn't deal the next maze" {
  tab = open_page()
  tab.click("Start")
  answer(tab, "North")
  tab.press_in("Sound", "space")
  expect tab.attribute("Sound", "aria-pressed") == "false" and tab.is_enabled("Next maze")
}

// The gate whose button is nearest the scarecrow on the screen.
fn nearest_gate(tab: BrowserTab) -> Text {
  (field, canvas) = (tab.bounding_box(css("canvas")), canvas_of(tab))
  (column, row) = canvas.find_scarecrow()
  x = field.x + (F64(column) + 2.1) * canvas.pixels_per_cell
  y = field.y + (F64(row) + 2.1) * canvas.pixels_per_cell
  gate_names.min_by(gate => {
    box = tab.bounding_box("{gate} gate")
    (box.x + box.width / 2.0 - x).hypot(box.y + box.height / 2.0 - y).to_int_clamped()
  }) else panic("There are no gates.")
}

test "a whole game of picking the gate that looks nearest scores just 8 of 32" {
  set_time_limit(300s)
  tab = open_page()
  tab.set_frame_rate(3)
  tab.click("Start")
  for _ in 0..32 {
    wait_for_mist(tab)
    answer(tab, nearest_gate(tab))
    tab.press("space")
  }

  expect score(tab) == "8 of 32"
  expect tab.texts(css(".picks dd")) == ["32", "0", "0", "0"]
}
