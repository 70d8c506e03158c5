// Leaving a maze before it's answered, and going on with it.
import test_tabs { BrowserTab, css, wait }
import ./helpers/driver {
  RoundShown, add_player, answer, choices, expect_look_as_promised, expect_mist_at_once,
  forget_player, game_names, go_to_mist, heading, is_warning, leave, look, prompt, round_shown,
  switch_to, tally, wait_for_maze, wait_for_mist,
}
import ./helpers/made_up {
  game_with, guessed_game, quick_game, save_with, slow_game, three_games_and_ten_answers,
}
import ./helpers/opening { open_page, open_players }
import ./helpers/sight { Sight, canvas_of }
import ./helpers/stored { all_stored, stored_logbook }
import ./rules/game { Game }
import ./rules/showing { Showing }

with test_tabs

fn expect_new_maze(tab: BrowserTab, maze: Int, left: RoundShown) {
  expect heading(tab) == "Maze {maze} of 32" and prompt(tab) == "Eyes on the scarecrow"
  expect round_shown(tab).gates != left.gates
}

// The scarecrow covers its own cell.
fn expect_water_in(sight: Sight, tab: BrowserTab, gate: Str) {
  wait(4s)
  expect canvas_of(tab).wet_spots().filter(spot => spot != sight.scarecrow).sorted()
    == sight.paces_from(gate).keys().filter(spot => spot != sight.scarecrow).sorted()
}

test "a maze that's left by Home comes back under its mist, and the find counts" {
  set_time_limit(120s)
  tab = open_players([three_games_and_ten_answers])
  tab.click("Go on from maze 11")
  sight = look(tab)
  wait_for_mist(tab)
  left = round_shown(tab)
  tab.click("Home")
  expect stored_logbook(tab).at_stake().size == 10 and left.tally.right == "7"

  expect_mist_at_once(tab, 11, left)
  tab.press(match sight.right_gate() {
    "North" => "up"
    "East" => "right"
    "South" => "down"
    else => "left"
  })

  expect_water_in(sight, tab, sight.right_gate())
  expect prompt(tab) == "You found the scarecrow!" and tally(tab).right == "8"
  expect stored_logbook(tab).at_stake().size == 11
}

test "a maze waits through a reload, a closed tab and a day, and a wrong gate is then one miss" {
  set_time_limit(120s)
  tab = open_players([three_games_and_ten_answers])
  tab.click("Go on from maze 11")
  sight = look(tab)
  wait_for_mist(tab)
  left = round_shown(tab)
  tab.click("Home")
  expect_mist_at_once(tab, 11, left)
  tab.reload()
  expect_mist_at_once(tab, 11, left)
  tab.close()
  wait(24h)

  later = open_page()
  expect_mist_at_once(later, 11, left)
  answer(later, sight.wrong_gate())
  expect prompt(later) == "A dead end. It was {sight.right_gate().lower_ascii()}."
  expect later.count(css(".cob .right")) == 7 and later.count(css(".cob .wrong")) == 4
}

test "each player has a waiting maze of their own, even at maze 1" {
  set_time_limit(120s)
  tab = open_players([three_games_and_ten_answers])
  anns = go_to_mist(tab)
  tab.click("Home")
  add_player(tab, "Ben")
  expect choices(tab) == ["Start"]
  bens = go_to_mist(tab)
  tab.click("Home")
  expect choices(tab) == ["Go on from maze 1", "Start over"]

  tab.reload()
  expect_mist_at_once(tab, 1, bens)
  tab.click("Home")
  switch_to(tab, "Ann")
  expect_mist_at_once(tab, 11, anns)
  tab.click("Home")
  switch_to(tab, "Ben")
  tab.click("Start over")
  expect_new_maze(tab, 1, bens)
}

test "cancelling Start over keeps the waiting maze, and a new game drops it" {
  set_time_limit(120s)
  tab = open_players([three_games_and_ten_answers])
  left = go_to_mist(tab)
  tab.click("Home")
  tab.click("Start over")
  expect tab.is_visible("You'll lose the 10 answers in your unfinished game.")
  tab.click("Cancel")
  expect_mist_at_once(tab, 11, left)
  tab.click("Home")
  tab.click("Start over")
  tab.click("New game")
  expect_new_maze(tab, 1, left)
}

test "forgetting a player leaves nothing of their maze, and keeps another's" {
  set_time_limit(120s)
  tab = open_players([three_games_and_ten_answers])
  _ = go_to_mist(tab)
  tab.click("Home")
  add_player(tab, "Ben")
  bens = go_to_mist(tab)
  tab.click("Home")
  others = all_stored(tab).filter(((key, _)) => not key.starts_with("logbook"))
  expect tab.stored(:local, "logbook.maze") is not none
  forget_player(tab, "Ann")
  expect all_stored(tab).sorted_by(((key, _)) => key) == others.sorted_by(((key, _)) => key)
  expect_mist_at_once(tab, 1, bens)
}

test "once a gate is picked, Go on brings the next maze, even if the water was running" {
  set_time_limit(120s)
  tab = open_players([three_games_and_ten_answers])
  left = go_to_mist(tab)
  tab.click("Home")
  expect_mist_at_once(tab, 11, left)
  tab.press("up")
  expect prompt(tab) == "Opening the north gate…"
  tab.reload()
  expect tab.stored(:local, "logbook.maze") is none
  tab.click("Go on from maze 12")
  expect_new_maze(tab, 12, left)
}

test "a last maze that has waited finishes its game, and is replayed with the look that it had" {
  set_time_limit(120s)
  tab = open_players([
    save_with([slow_game, guessed_game, quick_game], game_with(seed: 4, right: 7, wrong: 24)),
  ])
  tab.click("Go on from maze 32")
  sight = look(tab)
  wait_for_mist(tab)
  left = round_shown(tab)
  tab.reload()
  expect_mist_at_once(tab, 32, left)
  gate = sight.wrong_gate()
  answer(tab, gate)
  tab.click("See your report")
  expect game_names(tab)[0] == "Game 4"
  tab.click(css(".looks button:last-child"))
  expect_water_in(sight, tab, gate)
  expect tab.texts(css(".caption p")) == [
    "Maze 32 had {sight.summary()}. "
      + "After {left.tally.look} you picked {gate.lower_ascii()}, which was a dead end.",
  ]
}

test "a waiting maze that can't be read or grown again costs no answer, and brings no notice" {
  set_time_limit(120s)
  tab = open_players([three_games_and_ten_answers])
  left = go_to_mist(tab)
  tab.click("Home")
  (games, text) =
    (stored_logbook(tab), tab.stored(:local, "logbook.maze") else panic("Nothing waits."))
  (start, some(rest)) = text.cut_text(`"seed":`) else panic("It has no seed.")
  with_other_seed = start + `"seed":7,"was":` + rest

  // Earlier versions saved none.
  for damaged in [none, some(""), some(text[..40]), some("[".repeat(300)), some(with_other_seed)] {
    tab.store(:local, "logbook.maze", damaged)
    tab.reload()
    expect choices(tab) == ["Go on from maze 11", "Start over", "See your last report"]
    expect tab.count(css(".notice")) == 0
    tab.click("Go on from maze 11")
    expect_new_maze(tab, 11, left)
    expect stored_logbook(tab) == games
  }
}

test "a maze that's left before it has stood comes back, and gets all of its look" {
  set_time_limit(120s)
  tab = open_players([three_games_and_ten_answers])
  tab.click("Go on from maze 11")
  wait(500ms)
  left = round_shown(tab)
  leave(tab)
  tab.click("Go on from maze 11")
  expect round_shown(tab) == left
  expect_look_as_promised(tab)
}

test "a maze that's left in its look's first frame gives way to a new one, and nothing is scored" {
  set_time_limit(120s)
  tab = open_page()
  tab.click("Start")
  wait_for_maze(tab)
  left = round_shown(tab)
  leave(tab)
  tab.click("Go on from maze 1")
  expect_new_maze(tab, 1, left)
}

test "two tabs have the mist of the same maze, and an answer in one sends the other home" {
  set_time_limit(120s)
  first = open_players([three_games_and_ten_answers])
  left = go_to_mist(first)
  first.click("Home")
  second = open_page()
  for tab in [first, second] { expect_mist_at_once(tab, 11, left) }
  answer(first, "North")
  expect choices(second)[0] == "Go on from maze 12" and stored_logbook(second).at_stake().size == 11

  // The next maze may be dealt in either, and that doesn't take the verdict off the other.
  next = go_to_mist(second)
  first.click("Next maze")
  expect prompt(first) == "Which gate?" and round_shown(first) == next
}

test "of two tabs that have a maze's shoots, only one gets its look" {
  set_time_limit(120s)
  hidden = open_players([three_games_and_ten_answers])
  hidden.click("Go on from maze 11")
  left = round_shown(hidden)
  hidden.hide()
  expect go_to_mist(open_page()) == left
  hidden.show()
  wait(2s)
  expect_mist_at_once(hidden, 11, left)
}

test "a tab that hasn't heard of another's look at its maze doesn't give that look again" {
  set_time_limit(120s)
  tab = open_players([three_games_and_ten_answers])
  tab.click("Go on from maze 11")
  left = round_shown(tab)
  text = tab.stored(:local, "logbook.maze") else panic("Nothing waits.")
  tab.store(:local, "logbook.maze", text.replace("nothing", "whole"), is_heard: false)
  always(
    () => prompt(tab) == "" or not tab.is_visible(css("[aria-label='A corn maze']")),
    () => { wait(2s) },
  )

  expect_mist_at_once(tab, 11, left)
}

test "going on in a second tab during the look replaces that maze in both" {
  set_time_limit(120s)
  (first, second) = (open_players([three_games_and_ten_answers]), open_page())
  first.click("Go on from maze 11")
  wait_for_maze(first)
  left = round_shown(first)
  second.click("Go on from maze 11")
  expect_new_maze(second, 11, left)
  wait_for_mist(second)
  expect_mist_at_once(first, 11, round_shown(second))
}

test "a tab that slept through a new game can't answer the old maze, or drop the new one" {
  set_time_limit(120s)
  tab = open_players([three_games_and_ten_answers])
  _ = go_to_mist(tab)

  // The new game may start with the very kind of maze and rank of gate that the tab has.
  (due, is_alike) = (stored_logbook(tab).unfinished?.next_order(), each(true, false))
  game = List
      .filled_by(200, seed => Game(u32(seed)))
      .first_where(fresh => (fresh.next_order() == due) == is_alike)
    else panic("No seed gives that.")
  maze = Showing.next_round(game, 7, player: 0, finished: []).round.as_waiting()
    else panic("It didn't wait.")
  tab.store(:local, "logbook", save_with([], game), is_heard: false)
  tab.store(:local, "logbook.maze", maze.text(game), is_heard: false)
  before = all_stored(tab)
  tab.press("up")
  expect all_stored(tab) == before and choices(tab) == ["Go on from maze 1", "Start over"]
}

test "with the storage full, a maze waits in its tab, and is saved once there's room" {
  set_time_limit(120s)
  tab = open_players([three_games_and_ten_answers])
  tab.set_storage_full(true)
  left = go_to_mist(tab)
  expect is_warning(tab)
  tab.click("Home")
  add_player(tab, "Ben")
  expect choices(tab) == ["Start"]
  switch_to(tab, "Ann")
  expect_mist_at_once(tab, 11, left)
  tab.click("Home")
  tab.set_storage_full(false)
  switch_to(tab, "Ann")
  tab.reload()
  expect_mist_at_once(tab, 11, left)
}

test "storage that fills up never brings a second look, or a maze that has been answered" {
  set_time_limit(120s)
  tab = open_players([three_games_and_ten_answers])
  tab.click("Go on from maze 11")
  left = round_shown(tab)
  is_answered = each(true, false)
  if is_answered { wait_for_mist(tab) }
  tab.set_storage_full(true)
  if is_answered { answer(tab, "North") } else { wait_for_mist(tab) }
  tab.reload()
  tab.click("Go on from maze 11")
  expect_new_maze(tab, 11, left)
}
