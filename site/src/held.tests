// What becomes of the saves that a tab holds for lack of room, once there's room.
import test_tabs { BrowserTab, css }
import ./driver { all_stored, answer, choices, listed_games, open_page, player_names, score, who }
import ./rules/keys { owner }
import ./rules/players { game_g, game_q, game_s, game_with }
import ./shelf { ben, open_with, save_with }

with test_tabs

fn is_warning(tab: BrowserTab) -> Bool {
  tab.is_visible("Your changes couldn't be saved on this device.")
}

// Ann has finished Game 4, and gone home, but there was no room to save it.
fn open_with_game_held() -> BrowserTab {
  almost_done = game_with(seed: 4, right: 20, wrong: 11, can_be_replayed: true)
  tab = open_with(save_with([game_s, game_g, game_q], almost_done), save_with([game_q, game_s]))
  tab.set_storage_full(true)
  tab.click("Go on from maze 32")
  answer(tab, "North")
  tab.click("Home")
  expect is_warning(tab)
  tab
}

// A test's storage is simply full or not, so the room comes as the yes is given.
fn forget_to_make_room(tab: BrowserTab, name: Str, is_enough: Bool = true) {
  tab.click("Players")
  tab.click("Forget {name}")
  tab.set_storage_full(not is_enough)
  tab.click("Forget them")
  if tab.is_visible("Close") { tab.click("Close") }
}

// The list of games, and the latest one's score and last replay.
fn report_of(tab: BrowserTab) -> List<Text> {
  tab.click("See your last report")
  tab.click(css(".looks button:last-child"))
  expect tab.is_visible(css("canvas"))
  shown = listed_games(tab) + [score(tab)] + tab.texts(css(".caption p"))
  tab.click("Home")
  shown
}

test "forgetting Ben, in this tab or another, saves the game that Ann's tab held" {
  set_time_limit(120s)
  tab = open_with_game_held()
  report = report_of(tab)
  expect report[0].starts_with("Game 4 |")
  forget_to_make_room(if each(true, false) { tab } else { open_page() }, "Ben")
  expect not is_warning(tab)
  tab.reload()
  expect choices(tab) == ["Start", "See your last report"] and report_of(tab) == report
}

test "if that doesn't make enough room, Ben is gone, and the game is still held" {
  set_time_limit(120s)
  tab = open_with_game_held()
  forget_to_make_room(if each(true, false) { tab } else { open_page() }, "Ben", is_enough: false)
  expect player_names(tab) == ["Ann"] and is_warning(tab)
  expect report_of(tab)[0].starts_with("Game 4 |")
}

test "if it's Ann who's forgotten, nothing of hers is saved, then or later" {
  set_time_limit(120s)
  tab = open_with_game_held()
  bens = all_stored(tab).filter(((key, _)) => owner(key) == ben)
  forget_to_make_room(if each(true, false) { tab } else { open_page() }, "Ann")
  expect who(tab) == "Ben" and not is_warning(tab) and all_stored(tab) == bens
  tab.click("Start")
  tab.reload()
  expect tab.stored_keys(:local).all(key => owner(key) == ben)
  tab.click("See your last report")
  expect listed_games(tab) == ["Game 2 | 24 of 32 | 7.3", "Game 1 | 24 of 32 | 25.6"]
}
