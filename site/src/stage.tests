// The field is in view for all of a maze, whatever the window's size.
import random
import test_tabs { BrowserTab, css, open_blank_tab, wait }
import ./helpers/driver {
  is_warning, rename_player, wait_for_maze, wait_for_mist, wait_for_verdict,
}
import ./helpers/made_up { quick_game, save_with }
import ./helpers/opening { open_page, open_save }

with test_tabs

fn expect_whole_field(tab: BrowserTab, width: Int, height: Int) {
  boxes = tab.bounding_boxes(css("canvas, .gate"))
  expect boxes.size == 5 and boxes[0].width >= 200.0
  for box in boxes {
    expect box.x >= 0.0 and box.x + box.width <= F64(width)
    expect box.y >= 0.0 and box.y + box.height <= F64(height)
  }

  if tab.count(css(".toast")) > 0 {
    expect not tab.bounding_box(css(".toast")).overlaps(boxes[0])
  }

  expect not tab.overflows_horizontally(css("html"))
}

// Plays the maze that has just been dealt, and looks for the field at each stage.
fn play_in_view(tab: BrowserTab, width: Int, height: Int, is_by_touch: Bool = false) {
  expect_whole_field(tab, width, height)
  wait_for_maze(tab)
  expect_whole_field(tab, width, height)
  wait_for_mist(tab)
  expect_whole_field(tab, width, height)
  if is_by_touch { tab.tap("South gate") } else { tab.press("down") }
  expect_whole_field(tab, width, height)
  wait_for_verdict(tab)
  wait(500ms)
  expect_whole_field(tab, width, height)
}

fn scroll_down(tab: BrowserTab) {
  tab.scroll_by(css("canvas"), 0.0, 500.0)
  wait(500ms)
  expect tab.bounding_box(css("canvas")).y < 0.0
}

test "in half of a phone's screen, each maze is in view, even after scrolling down" {
  set_time_limit(120s)
  (width, height) = each((360, 370), (320, 320), (412, 420), (412, 440))
  is_by_touch = each(true, false)
  tab = open_blank_tab()
  if is_by_touch { tab.add_touch_screen() }
  tab.resize(width, height)
  tab.visit("/")
  tab.set_frame_rate(3)
  if is_by_touch { tab.tap("Start") } else { tab.press("enter") }
  for maze in 1..=3 {
    play_in_view(tab, width, height, is_by_touch: is_by_touch)
    expect tab.is_focused("Next maze")
    if maze == 2 { scroll_down(tab) }
    if is_by_touch {
      tab.tap(if maze == 2 { "Next maze" } else { css(".go-on") })
    } else {
      tab.press("space")
    }
  }
}

test "so is the first maze after Play again, and a waiting maze after Go on" {
  set_time_limit(120s)
  (width, height) = each((360, 370), (320, 320), (412, 420), (412, 440))
  tab = open_save(save_with([quick_game]))
  tab.resize(width, height)
  tab.click("See your last report")
  tab.click("Play again")
  expect_whole_field(tab, width, height)
  wait_for_mist(tab)
  tab.click("Home")
  tab.click("Go on from maze 1")
  expect_whole_field(tab, width, height)
}

test "in a small window that's on its side, nothing in a game runs off the side" {
  set_time_limit(120s)
  tab = open_page()
  rename_player(tab, "Player 1", "W".repeat(20))
  tab.click("Start")
  for (width, height) in [(412, 380), (500, 400), (568, 320)] {
    tab.resize(width, height)
    play_in_view(tab, width, height)
    tab.press("space")
  }
}

test "where everything fits, the field is as large as there's room for" {
  set_time_limit(120s)
  tab = open_page()
  tab.click("Start")
  for (width, height, across) in [(360, 640, 340.8), (640, 320, 300.8), (1280, 800, 761.6)] {
    tab.resize(width, height)
    expect tab.bounding_box(css("canvas")).width.is_near(across, 0.1)
  }
}

// Most of these are under 480, since small windows are the hard ones.
fn drawn_length(edit rng: random.Rng) -> Int { 320 + rng.below([80, 160, 400, 1000][rng.below(4)]) }

test "whatever the window and the name, a maze is in view, and no warning covers it" {
  set_time_limit(300s)
  (seed, name) = each((1, "Ann"), (2, "W".repeat(20)), (3, "﷽".repeat(20)))
  var rng = random.new(seed)
  tab = open_page()
  rename_player(tab, "Player 1", name)
  tab.set_storage_full(true)
  tab.click("Start")
  expect tab.is_visible(css(".toast"))
  for _ in 0..4 {
    (width, height) = (drawn_length(edit rng), drawn_length(edit rng))
    tab.resize(width, height)
    play_in_view(tab, width, height)
    tab.press("space")
  }

  // The window may change while a maze is up, as when a phone is turned.
  wait_for_mist(tab)
  for _ in 0..80 {
    (width, height) = (drawn_length(edit rng), drawn_length(edit rng))
    tab.resize(width, height)
    expect_whole_field(tab, width, height)
  }
}

test "nor does the warning that the sound setting couldn't be saved cover the field" {
  set_time_limit(120s)
  tab = open_page()
  tab.resize(640, 320)
  tab.click("Start")
  tab.set_storage_full(true)
  tab.click("Sound")
  expect is_warning(tab) and tab.is_visible(css(".toast")) and tab.count(css("#notices p")) == 0
  expect_whole_field(tab, 640, 320)
}
