// The page in windows of all sizes. A game's field stays in view, and the rest can be reached.
import random
import test_tabs { BrowserTab, css, open_blank_tab, wait }
import ./helpers/driver {
  answer, is_warning, rename_player, wait_for_maze, wait_for_mist, wait_for_verdict, who,
}
import ./helpers/made_up { games_by, middling_eye, quick_game, save_with }
import ./helpers/opening { open_page, open_report, open_save }

with test_tabs

fn expect_whole_field(tab: BrowserTab, width: Int, height: Int) {
  boxes = tab.bounding_boxes(css("canvas, .gate"))
  expect boxes.size == 5 and boxes[0].width >= 200.0
  for box in boxes {
    expect box.x >= 0.0 and box.x + box.width <= F64(width)
    expect box.y >= 0.0 and box.y + box.height <= F64(height)
  }

  if tab.count(css(".toast")) > 0 {
    expect not tab.bounding_box(css(".toast")).overlaps(boxes[0])
  }

  expect not tab.overflows_horizontally(css("html"))
}

// Plays the maze that has just been dealt, and looks for the field at each stage.
fn play_in_view(tab: BrowserTab, width: Int, height: Int, is_by_touch: Bool = false) {
  expect_whole_field(tab, width, height)
  wait_for_maze(tab)
  expect_whole_field(tab, width, height)
  wait_for_mist(tab)
  expect_whole_field(tab, width, height)
  if is_by_touch { tab.tap("South gate") } else { tab.press("down") }
  expect_whole_field(tab, width, height)
  wait_for_verdict(tab)
  wait(500ms)
  expect_whole_field(tab, width, height)
}

fn scroll_down(tab: BrowserTab) {
  tab.scroll_by(css("canvas"), 0.0, 500.0)
  wait(500ms)
  expect tab.bounding_box(css("canvas")).y < 0.0
}

fn is_in_view(tab: BrowserTab, target: Str, width: Int, height: Int) -> Bool {
  box = tab.bounding_box(target)
  box.x >= 0.0
    and box.y >= 0.0
    and box.x + box.width <= F64(width)
    and box.y + box.height <= F64(height)
}

test "in half of a phone's screen, each maze is in view, even after scrolling down" {
  set_time_limit(120s)
  (width, height) = each((360, 370), (320, 320), (412, 420), (412, 440))
  is_by_touch = each(true, false)
  tab = open_blank_tab()
  if is_by_touch { tab.add_touch_screen() }
  tab.resize(width, height)
  tab.visit("/")
  tab.set_frame_rate(3)
  if is_by_touch { tab.tap("Start") } else { tab.press("enter") }
  for maze in 1..=3 {
    play_in_view(tab, width, height, is_by_touch: is_by_touch)
    expect tab.is_focused("Next maze")
    if maze == 2 { scroll_down(tab) }
    if is_by_touch {
      tab.tap(if maze == 2 { "Next maze" } else { css(".go-on") })
    } else {
      tab.press("space")
    }
  }
}

test "in half of a phone's screen, the maze is in view after Play again, and after Go on" {
  set_time_limit(120s)
  (width, height) = each((360, 370), (320, 320), (412, 420), (412, 440))
  tab = open_save(save_with([quick_game]))
  tab.resize(width, height)
  tab.click("See your last report")
  tab.click("Play again")
  expect_whole_field(tab, width, height)
  wait_for_mist(tab)
  tab.click("Home")
  tab.click("Go on from maze 1")
  expect_whole_field(tab, width, height)
}

test "in a small window that's on its side, nothing in a game runs off the side" {
  set_time_limit(120s)
  tab = open_page()
  rename_player(tab, "Player 1", "W".repeat(20))
  tab.click("Start")
  for (width, height) in [(412, 380), (500, 400), (568, 320)] {
    tab.resize(width, height)
    play_in_view(tab, width, height)
    tab.press("space")
  }
}

test "in a window that fits a whole game, the field is as large as there's room for" {
  set_time_limit(120s)
  tab = open_page()
  tab.click("Start")
  for (width, height, across) in [(360, 640, 340.8), (640, 320, 300.8), (1280, 800, 761.6)] {
    tab.resize(width, height)
    expect tab.bounding_box(css("canvas")).width.is_near(across, 0.1)
  }
}

// Most of these are under 480, since small windows are the hard ones.
fn drawn_length(edit rng: random.Rng) -> Int { 320 + rng.below([80, 160, 400, 1000][rng.below(4)]) }

test "whatever the window and the name, a maze is in view, and no warning covers it" {
  set_time_limit(300s)
  (seed, name) = each((1, "Ann"), (2, "W".repeat(20)), (3, "﷽".repeat(20)))
  var rng = random.new(seed)
  tab = open_page()
  rename_player(tab, "Player 1", name)
  tab.set_storage_full(true)
  tab.click("Start")
  expect tab.is_visible(css(".toast"))
  for _ in 0..4 {
    (width, height) = (drawn_length(edit rng), drawn_length(edit rng))
    tab.resize(width, height)
    play_in_view(tab, width, height)
    tab.press("space")
  }

  // The window may change while a maze is up, as when a phone is turned.
  wait_for_mist(tab)
  for _ in 0..80 {
    (width, height) = (drawn_length(edit rng), drawn_length(edit rng))
    tab.resize(width, height)
    expect_whole_field(tab, width, height)
  }
}

test "the warning that the sound setting couldn't be saved doesn't cover the field" {
  set_time_limit(120s)
  tab = open_page()
  tab.resize(640, 320)
  tab.click("Start")
  tab.set_storage_full(true)
  tab.click("Sound")
  expect is_warning(tab) and tab.is_visible(css(".toast")) and tab.count(css("#notices p")) == 0
  expect_whole_field(tab, 640, 320)
}

test "a game needs no scrolling on a phone, a tablet or a laptop" {
  set_time_limit(120s)
  (width, height) = each((360, 640), (390, 750), (740, 350), (820, 1100), (1280, 680))
  tab = open_page()
  tab.resize(width, height)
  tab.click("Start")
  expect is_in_view(tab, css("canvas"), width, height)
  answer(tab, "North")
  for target in [css("canvas"), css("h1"), "Next maze"] {
    expect is_in_view(tab, target, width, height)
  }

  expect not tab.overflows_horizontally(css("html"))
}

test "a name of 20 wide letters shows on every screen of a phone, and pushes nothing out of view" {
  set_time_limit(120s)
  name = "W".repeat(20)
  tab = open_report(games_by([middling_eye]))
  tab.resize(360, 640)
  tab.click("Home")
  rename_player(tab, "Player 1", name)
  for (button, target) in [
    ("Players", "Add player"),
    ("Forget {name}", "Forget them"),
    ("Cancel", "Close"),
    ("Close", "Start"),
    ("See your last report", "Home"),
    ("Play again", "Next maze"),
  ] {
    tab.click(button)
    expect is_in_view(tab, target, 360, 640) and is_in_view(tab, css(".who"), 360, 640)
    expect who(tab) == name and not tab.overflows_horizontally(css("html"))
  }
}

test "the report opens at its top, and fits the width of a phone" {
  tab = open_report(games_by([middling_eye]))
  expect is_in_view(tab, "Home", 1280, 800)
  tab.resize(360, 640)
  expect not tab.overflows_horizontally(css("html"))
  last_column = tab.bounding_box(css("th:last-child"))
  expect last_column.x + last_column.width <= 360.0
}

test "on a phone, the replays come after the speed, and before the kinds and Forget my games" {
  set_time_limit(120s)
  tab = open_report(games_by(List.filled(each(1, 2), middling_eye)))

  tab.resize(360, 640)
  boxes = [css("h1"), css("canvas"), css(".replays"), css(".kinds"), "Forget my games"].map(
    target => tab.bounding_box(target)
  )
  for i in 1..boxes.size { expect boxes[i - 1].y + boxes[i - 1].height <= boxes[i].y }
  expect not tab.overflows_horizontally(css("html"))
}

test "the replays can be stepped through on a phone that's on its side" {
  tab = open_report(games_by([middling_eye]))
  tab.resize(740, 350)
  tab.click("Later maze")
  expect tab.has_text(css(".caption p"), "Maze 32 had")
}

test "whatever the window's shape, each of the report's controls can be scrolled to" {
  set_time_limit(300s)
  tab = open_report(games_by([middling_eye]))
  controls: List<Text> = ["Home", "South gate", "Later maze", "Play again", "Forget my games"]
  for width in [360, 740, 1280] {
    for height in [300, 400, 500, 600, 900] {
      tab.resize(width, height)
      for control in controls {
        tab.hover(control)
        box = tab.bounding_box(control)
        expect 0.0 < box.y + box.height / 2.0 < F64(height)
      }
    }
  }
}
