// Leaving a maze before it's answered, and going on with it.
import json
import test_tabs { BrowserTab, css, wait }
import ./driver {
  add_player, all_stored, answer, choices, expect_look_as_promised, forget_player, heading, look,
  open_page, prompt, rename_player, round_shown, switch_to, wait_for_maze, wait_for_mist,
}
import ./rules/damage { save_of }
import ./rules/logbook { Logbook }
import ./rules/players { game_g, game_q, game_s, game_with }
import ./sight { Sight, canvas_of }

with test_tabs

// Ann has three finished games, and seven right answers in her unfinished one.
fn open_as_ann(answers: Int = 10) -> BrowserTab {
  tab = open_page()
  finished = [game_s, game_g, game_q].map(game => json.encode(game))
  unfinished = json.encode(game_with(seed: 4, right: 7, wrong: answers - 7))
  tab.store(:local, "logbook", save_of(finished, unfinished))
  rename_player(tab, "Player 1", "Ann")
  tab
}

fn saved(tab: BrowserTab) -> Logbook { json.decode<Logbook>(tab.stored(:local, "logbook") else "") }

// Presses the first screen's main button, and ends under the mist.
fn go_to_mist(tab: BrowserTab) -> List<Text> {
  tab.click(css(".actions .primary"))
  wait_for_mist(tab)
  round_shown(tab)
}

fn expect_mist_at_once(tab: BrowserTab, maze: Int, left: [Text]) {
  tab.click("Go on from maze {maze}")
  expect prompt(tab) == "Which gate?" and round_shown(tab) == left
}

fn expect_new_maze(tab: BrowserTab, maze: Int, left: [Text]) {
  expect heading(tab) == "Maze {maze} of 32" and prompt(tab) == "Eyes on the scarecrow"
  expect round_shown(tab)[4..] != left[4..]
}

// The scarecrow covers its own cell.
fn expect_water_in(sight: Sight, tab: BrowserTab, gate: Str) {
  wait(4s)
  expect canvas_of(tab).wet_spots().filter(spot => spot != sight.scarecrow).sorted()
    == sight.paces_from(gate).keys().filter(spot => spot != sight.scarecrow).sorted()
}

test "a maze that's left by Home comes back under its mist, and the find counts" {
  set_time_limit(120s)
  tab = open_as_ann()
  tab.click("Go on from maze 11")
  sight = look(tab)
  wait_for_mist(tab)
  left = round_shown(tab)
  tab.click("Home")
  expect saved(tab).at_stake().size == 10 and left[1] == "7"

  expect_mist_at_once(tab, 11, left)
  tab.press(match sight.right_gate() {
    "North" => "up"
    "East" => "right"
    "South" => "down"
    else => "left"
  })

  expect_water_in(sight, tab, sight.right_gate())
  expect prompt(tab) == "You found the scarecrow!" and round_shown(tab)[1] == "8"
  expect saved(tab).at_stake().size == 11
}

test "it waits through a reload, a closed tab and a day, and a wrong gate is then one miss" {
  set_time_limit(120s)
  tab = open_as_ann()
  tab.click("Go on from maze 11")
  sight = look(tab)
  wait_for_mist(tab)
  left = round_shown(tab)
  tab.click("Home")
  expect_mist_at_once(tab, 11, left)
  tab.reload()
  expect_mist_at_once(tab, 11, left)
  tab.close()
  wait(24h)

  later = open_page()
  expect_mist_at_once(later, 11, left)
  answer(later, sight.wrong_gate())
  expect prompt(later) == "A dead end. It was {sight.right_gate().lower_ascii()}."
  expect later.count(css(".cob .right")) == 7 and later.count(css(".cob .wrong")) == 4
}

test "each player has a waiting maze of their own, even at maze 1" {
  set_time_limit(120s)
  tab = open_as_ann()
  anns = go_to_mist(tab)
  tab.click("Home")
  add_player(tab, "Ben")
  expect choices(tab) == ["Start"]
  bens = go_to_mist(tab)
  tab.click("Home")
  expect choices(tab) == ["Go on from maze 1", "Start over"]

  tab.reload()
  expect_mist_at_once(tab, 1, bens)
  tab.click("Home")
  switch_to(tab, "Ann")
  expect_mist_at_once(tab, 11, anns)
  tab.click("Home")
  switch_to(tab, "Ben")
  tab.click("Start over")
  expect_new_maze(tab, 1, bens)
}

test "Cancel keeps the waiting maze, and a new game drops it" {
  set_time_limit(120s)
  tab = open_as_ann()
  left = go_to_mist(tab)
  tab.click("Home")
  tab.click("Start over")
  expect tab.is_visible("You'll lose the 10 answers in your unfinished game.")
  tab.click("Cancel")
  expect_mist_at_once(tab, 11, left)
  tab.click("Home")
  tab.click("Start over")
  tab.click("New game")
  expect_new_maze(tab, 1, left)
}

test "forgetting a player leaves nothing of their maze, and keeps another's" {
  set_time_limit(120s)
  tab = open_as_ann()
  _ = go_to_mist(tab)
  tab.click("Home")
  add_player(tab, "Ben")
  bens = go_to_mist(tab)
  tab.click("Home")
  others = all_stored(tab).filter(((key, _)) => not key.starts_with("logbook"))
  expect tab.stored(:local, "logbook.maze") is not none
  forget_player(tab, "Ann")
  expect all_stored(tab).sorted_by(((key, _)) => key) == others.sorted_by(((key, _)) => key)
  expect_mist_at_once(tab, 1, bens)
}

test "once a gate is picked, Go on brings the next maze, even if the water was running" {
  set_time_limit(120s)
  tab = open_as_ann()
  left = go_to_mist(tab)
  tab.click("Home")
  expect_mist_at_once(tab, 11, left)
  tab.press("up")
  expect prompt(tab) == "Opening the north gate…"
  tab.reload()
  expect tab.stored(:local, "logbook.maze") is none
  tab.click("Go on from maze 12")
  expect_new_maze(tab, 12, left)
}

test "a last maze that has waited finishes its game, and is replayed with the look that it had" {
  set_time_limit(120s)
  tab = open_as_ann(answers: 31)
  tab.click("Go on from maze 32")
  sight = look(tab)
  wait_for_mist(tab)
  left = round_shown(tab)
  tab.reload()
  expect_mist_at_once(tab, 32, left)
  gate = sight.wrong_gate()
  answer(tab, gate)
  tab.click("See your report")
  expect tab.texts(css(".history .row-link"))[0] == "Game 4"
  tab.click(css(".looks button:last-child"))
  expect_water_in(sight, tab, gate)
  expect tab.texts(css(".caption p")) == [
    "Maze 32 had {sight.summary()}. "
      + "After {left[3]} you picked {gate.lower_ascii()}, which was a dead end.",
  ]
}

test "a waiting maze that can't be read or grown again costs no answer, and brings no notice" {
  set_time_limit(120s)
  tab = open_as_ann()
  left = go_to_mist(tab)
  tab.click("Home")
  (games, text) = (saved(tab), tab.stored(:local, "logbook.maze") else panic("Nothing waits."))
  (start, some(rest)) = text.cut_text(`"seed":`) else panic("It has no seed.")
  with_other_seed = start + `"seed":7,"was":` + rest

  // Earlier versions saved none.
  for damaged in [none, some(""), some(text[..40]), some("[".repeat(300)), some(with_other_seed)] {
    tab.store(:local, "logbook.maze", damaged)
    tab.reload()
    expect choices(tab) == ["Go on from maze 11", "Start over", "See your last report"]
    expect tab.count(css(".notice")) == 0
    tab.click("Go on from maze 11")
    expect_new_maze(tab, 11, left)
    expect saved(tab) == games
  }
}

fn leave(tab: BrowserTab) {
  if each(true, false) { tab.click("Home") } else { tab.reload() }
}

test "a maze that's left before it has stood comes back, and gets all of its look" {
  set_time_limit(120s)
  tab = open_as_ann()
  tab.click("Go on from maze 11")
  wait(500ms)
  left = round_shown(tab)
  leave(tab)
  tab.click("Go on from maze 11")
  expect round_shown(tab) == left
  expect_look_as_promised(tab)
}

test "a maze that's left in its look's first frame gives way to a new one, and nothing is scored" {
  set_time_limit(120s)
  tab = open_page()
  tab.click("Start")
  wait_for_maze(tab)
  left = round_shown(tab)
  leave(tab)
  tab.click("Go on from maze 1")
  expect_new_maze(tab, 1, left)
}
