// Each player has games of their own, until they're forgotten.
import test_tabs { css, role }
import ./helpers/damage { with_short_look }
import ./helpers/driver {
  add_player, answer, choices, forget_player, game_names, gate_names, heading, listed_games,
  opened_gate, player_names, rename_player, score, switch_to, who,
}
import ./helpers/made_up {
  game_with, guessed_game, quick_game, save_with, slow_game, three_games,
  three_games_and_ten_answers,
}
import ./helpers/opening { open_page, open_players, open_save }
import ./helpers/stored { all_stored, is_anywhere, pinned_logbook }
import ./rules/logbook { Logbook }

with test_tabs

test "a first visit has Player 1, who stays when another is added" {
  tab = open_page()
  expect who(tab) == "Player 1" and player_names(tab) == ["Player 1"]
  expect tab.stored_keys(:local).is_empty()
  add_player(tab, "Ben")
  tab.reload()
  expect who(tab) == "Ben" and player_names(tab) == ["Player 1", "Ben"]
}

test "the games that were saved before there were players are Player 1's" {
  tab = open_save(three_games_and_ten_answers)
  expect who(tab) == "Player 1" and choices(tab)[0] == "Go on from maze 11"
  expect tab.count(css(".notice")) == 0
  tab.click("See your last report")
  expect listed_games(tab).size == 3 and who(tab) == "Player 1"
}

test "a player who's added has games of their own, and the other's are as they were" {
  set_time_limit(300s)
  tab = open_save(three_games_and_ten_answers)
  rename_player(tab, "Player 1", "Ann")
  add_player(tab, "  Ben ")
  expect who(tab) == "Ben" and choices(tab) == ["Start"]
  tab.click("Start")
  expect heading(tab) == "Maze 1 of 32" and who(tab) == "Ben"
  for _ in 0..32 {
    answer(tab, "North")
    tab.press("space")
  }

  expect who(tab) == "Ben" and score(tab).ends_with(" of 32") and tab.count(role(:tab)) == 0
  expect all_stored(tab).count(((_, text)) => text?.contains(`"number":1}`) == true) == 1

  tab.reload()
  expect who(tab) == "Ben"
  switch_to(tab, "Ann")
  expect choices(tab)[0] == "Go on from maze 11"
  tab.click("See your last report")
  tab.click("Last 3 games")
  expect score(tab) == "60 of 96"
}

test "an eleventh game pushes out only its own player's first, and the others still replay" {
  set_time_limit(120s)
  var games = List.filled_by(10, i => game_with(u32(i), right: 20, wrong: 12))
  games[3] = json.decode<Logbook>(pinned_logbook).finished[0]
  tab = open_players([
    save_with(games, game_with(11, right: 31, wrong: 0)),
    save_with([slow_game, quick_game]),
  ])
  tab.click("Go on from maze 32")
  answer(tab, "North")
  tab.click("See your report")
  expect game_names(tab) == List.filled_by(10, i => "Game {11 - i}")

  tab.click("Game 4")
  trials = games[3].trials
  longest_miss = trials.filter(trial => not trial.is_right()).map(trial => trial.look).max()
  worst = trials.find_where(trial => not trial.is_right() and trial.look == longest_miss)
    else panic("None was missed.")
  for step in 0..32 {
    maze = (worst + step) % 32
    gate = gate_names[maze % 4]
    expect tab.texts(css(".caption p"))[0].starts_with("Maze {maze + 1} had")
    expect opened_gate(tab) == "{gate} gate"
    tab.click("Later maze")
  }

  tab.click("Home")
  switch_to(tab, "Ben")
  tab.click("See your last report")
  expect listed_games(tab) == ["Game 2 | 24 of 32 | 25.6", "Game 1 | 24 of 32 | 7.3"]
}

test "forgetting a player removes all of theirs and none of another's, with the storage full" {
  set_time_limit(120s)
  tab = open_players([
    save_with(three_games(1)),
    with_short_look(save_with([guessed_game] + three_games(20)), game: 1),
  ])
  rename_player(tab, "Ben", "Benjamin")
  switch_to(tab, "Benjamin")
  tab.click("OK")
  bens_look = `"look":3110,`
  expect all_stored(tab).count(((_, text)) => text?.contains(bens_look) == true) == 2
  tab.set_storage_full(true)

  before = all_stored(tab)
  tab.click("See your last report")
  tab.click("Forget my games")
  expect tab.is_visible("Forget Benjamin?")
  tab.click("Cancel")
  expect all_stored(tab) == before and is_anywhere(tab, "Benjamin")

  tab.click("Forget my games")
  tab.click("Forget them")
  tab.reload()
  expect not is_anywhere(tab, "Ben") and not is_anywhere(tab, bens_look)
  expect player_names(tab) == ["Ann"] and tab.stored(:local, "logbook") == save_with(three_games(1))

  forget_player(tab, "Ann")
  for _ in 0..2 {
    expect player_names(tab) == ["Player 1"] and choices(tab) == ["Start"]
    expect not is_anywhere(tab, "Ann") and not is_anywhere(tab, `"look"`)
    tab.reload()
  }
}
