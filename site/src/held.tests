// What becomes of the saves that a tab holds for lack of room, once there's room.
import random
import test_tabs { BrowserTab, css, wait }
import ./helpers/driver {
  add_player, answer, choices, forget_player, heading, is_warning, listed_games, player_names,
  rename_player, score, switch_to, wait_for_mist, who,
}
import ./helpers/made_up { game_with, guessed_game, quick_game, save_with, slow_game, ten_answers }
import ./helpers/opening { open_page, open_players }
import ./helpers/stored { all_stored, ben, is_anywhere, stored_logbook }
import ./rules/keys { owner }

with test_tabs

// Ann has finished Game 4, and gone home, but there was no room to save it.
fn open_with_game_held() -> BrowserTab {
  almost_done = game_with(seed: 4, right: 20, wrong: 11, can_be_replayed: true)
  tab = open_players([
    save_with([slow_game, guessed_game, quick_game], almost_done),
    save_with([quick_game, slow_game]),
  ])
  tab.set_storage_full(true)
  tab.click("Go on from maze 32")
  answer(tab, "North")
  tab.click("Home")
  expect is_warning(tab)
  tab
}

// The list of games, and the latest one's score and last replay.
fn report_of(tab: BrowserTab) -> List<Text> {
  tab.click("See your last report")
  tab.click(css(".looks button:last-child"))
  expect tab.is_visible(css("canvas"))
  shown = listed_games(tab) + [score(tab)] + tab.texts(css(".caption p"))
  tab.click("Home")
  shown
}

test "forgetting Ben, in this tab or another, saves the game that Ann's tab held" {
  set_time_limit(120s)
  tab = open_with_game_held()
  report = report_of(tab)
  expect report[0].starts_with("Game 4 |")
  forget_player(if each(true, false) { tab } else { open_page() }, "Ben", makes_room: true)
  expect not is_warning(tab)
  tab.reload()
  expect choices(tab) == ["Start", "See your last report"] and report_of(tab) == report
}

test "if forgetting Ben doesn't make enough room, he's gone, and Ann's game is still held" {
  set_time_limit(120s)
  tab = open_with_game_held()
  forget_player(if each(true, false) { tab } else { open_page() }, "Ben")
  expect player_names(tab) == ["Ann"] and is_warning(tab)
  expect report_of(tab)[0].starts_with("Game 4 |")
}

test "if Ann is forgotten while her game is held, nothing of hers is saved, then or later" {
  set_time_limit(120s)
  tab = open_with_game_held()
  bens = all_stored(tab).filter(((key, _)) => owner(key) == ben)
  forget_player(if each(true, false) { tab } else { open_page() }, "Ann", makes_room: true)
  expect who(tab) == "Ben" and not is_warning(tab) and all_stored(tab) == bens
  tab.click("Start")
  tab.reload()
  expect tab.stored_keys(:local).all(key => owner(key) == ben)
  tab.click("See your last report")
  expect listed_games(tab) == ["Game 2 | 24 of 32 | 7.3", "Game 1 | 24 of 32 | 25.6"]
}

// Makes a few drawn changes, as any of the players.
fn change_things(tab: BrowserTab, edit rng: random.Rng) {
  for step in 0..4 {
    names = player_names(tab)
    switch_to(tab, names[rng.below(names.size)])
    match rng.below(6) {
      0 => add_player(tab, "Added {step}")
      1 if who(tab) != "Ben" => rename_player(tab, who(tab), "Renamed {step}")
      2 => tab.click("Sound")
      move => {
        tab.click(css(".actions .primary"))
        if move > 3 {
          wait_for_mist(tab)
          tab.press("up")
        }

        tab.click("Home")
      }
    }
  }
}

// The sound setting, and each player with how far they've got.
fn overview(tab: BrowserTab) -> List<Text> {
  var lines: List<Text> = [tab.attribute("Sound", "aria-pressed") else ""]
  for name in player_names(tab) {
    switch_to(tab, name)
    lines.push("{name}: {choices(tab).join(", ")}")
  }

  lines
}

// A tab may hear of each key's removal by itself, or may sleep through them all.
type Forgetting = in_this_tab | in_another | key_by_key | unheard

test "whatever is held, and however Ben is forgotten, a reload then loses only what was his" {
  set_time_limit(400s)
  (how, seed) = (Forgetting.all[each(0..4)], each(0..3))
  var rng = random.new(3 * Int(how) + seed)
  tab = open_players([
    save_with([], ten_answers),
    save_with([quick_game], ten_answers),
    save_with([]),
  ])
  tab.set_storage_full(true)
  change_things(tab, edit rng)
  others = overview(tab).filter(line => not line.starts_with("Ben:"))

  // He has something held too.
  switch_to(tab, "Ben")
  tab.click(css(".actions .primary"))
  tab.click("Home")
  expect is_warning(tab)
  match how {
    :in_this_tab => forget_player(tab, "Ben", makes_room: true)
    :in_another => forget_player(open_page(), "Ben", makes_room: true)
    :key_by_key | :unheard => {
      var keys = tab.stored_keys(:local).filter(key => owner(key) == ben)
      rng.shuffle(edit keys)
      tab.set_storage_full(false)
      for key in keys { tab.store(:local, key, none, is_heard: how == :key_by_key) }
    }
  }

  expect is_warning(tab) == (how == :unheard)
  tab.reload()
  expect overview(tab) == others and not tab.stored_keys(:local).any(key => owner(key) == ben)
}

test "however the room was made, a held game outlasts a reload or a closed tab" {
  set_time_limit(120s)
  tab = open_with_game_held()
  tab.set_storage_full(false)
  if each(true, false) { tab.reload() } else { tab.close() }
  expect report_of(open_page())[0].starts_with("Game 4 |")
}

// Ann has ten answers, and there's no room for her eleventh.
fn open_with_answer_held() -> BrowserTab {
  tab = open_players([save_with([], ten_answers)])
  tab.set_storage_full(true)
  tab.click("Go on from maze 11")
  answer(tab, "North")
  tab
}

test "once there's room, hiding the tab saves a held answer, and the warning goes" {
  set_time_limit(120s)
  tab = open_with_answer_held()
  tab.click("Home")
  expect is_warning(tab)
  tab.set_storage_full(false)
  wait(5s)
  expect stored_logbook(tab).at_stake().size == 10

  tab.hide()
  expect stored_logbook(tab).at_stake().size == 11
  expect choices(open_page())[0] == "Go on from maze 12"
  tab.show()
  expect not is_warning(tab)
}

test "a warning that's dismissed stays away until all has been saved and the storage fills again" {
  set_time_limit(120s)
  tab = open_with_answer_held()
  expect is_warning(tab)
  tab.click("Dismiss")
  always(
    () => not is_warning(tab),
    () => {
      tab.click("Next maze")
      answer(tab, "North")
    },
  )

  expect heading(tab) == "Maze 12 of 32" and stored_logbook(tab).at_stake().size == 10

  tab.set_storage_full(false)
  tab.click("Next maze")
  answer(tab, "North")
  expect stored_logbook(tab).at_stake().size == 13

  tab.set_storage_full(true)
  expect not is_warning(tab)
  tab.click("Next maze")
  expect is_warning(tab)
}

test "a held game gives way to another tab's save, even one that this tab hasn't heard of" {
  set_time_limit(120s)
  tab = open_with_game_held()
  newer = save_with([slow_game], ten_answers)
  tab.store(:local, "logbook", newer, is_heard: each(true, false))
  forget_player(tab, "Ben", makes_room: true)
  expect not is_warning(tab)
  tab.reload()
  expect tab.stored(:local, "logbook") == newer
}

test "forgetting a player saves a sound setting that was held" {
  set_time_limit(120s)
  tab = open_players([save_with([]), save_with([quick_game])])
  tab.set_storage_full(true)
  tab.click("Sound")
  expect is_warning(tab)
  forget_player(if each(true, false) { tab } else { open_page() }, "Ben", makes_room: true)
  expect not is_warning(tab) and open_page().attribute("Sound", "aria-pressed") == "false"
}

test "the game can be played when nothing can be saved" {
  tab = open_page()
  tab.set_storage_full(true)
  tab.click("Start")
  answer(tab, "North")
  tab.click("Next maze")
  expect heading(tab) == "Maze 2 of 32"
}

test "with the storage full, switching drops nothing, and it's all saved once there's room" {
  set_time_limit(120s)
  tab = open_players([save_with([], ten_answers), save_with([])])
  tab.set_storage_full(true)
  tab.click("Go on from maze 11")
  answer(tab, "North")
  tab.click("Home")
  add_player(tab, "Cy")
  switch_to(tab, "Ann")
  expect choices(tab)[0] == "Go on from maze 12"
  tab.set_storage_full(false)
  switch_to(tab, "Ben")
  tab.reload()
  expect player_names(tab) == ["Ann", "Ben", "Cy"]
  switch_to(tab, "Ann")
  expect choices(tab)[0] == "Go on from maze 12"
}

test "an answer that there was no room for doesn't bring back a forgotten player" {
  set_time_limit(120s)
  first = open_page()
  add_player(first, "Ben")
  second = open_page()
  first.set_storage_full(true)
  first.click("Start")
  answer(first, "North")
  first.set_storage_full(false)
  forget_player(second, "Ben")
  expect who(first) == "Player 1"
  first.click("Start")
  expect player_names(second) == ["Player 1"] and not is_anywhere(first, `"gate"`)
}
