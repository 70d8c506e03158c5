// Several players in one browser: in several tabs, with damage, and with the storage full.
import random
import test_tabs { BrowserTab, css }
import ./helpers/damage { with_short_look }
import ./helpers/driver {
  RoundShown, add_player, answer, choices, forget_player, gate_names, heading, listed_games,
  player_names, prompt, rename_player, round_shown, switch_to, tally, wait_for_mist, who,
}
import ./helpers/made_up {
  game_with, guessed_game, quick_game, save_with, slow_game, ten_answers, three_games,
}
import ./helpers/opening { open_page, open_players }
import ./helpers/stored { all_stored, ann, ben, cy, is_anywhere, pinned_logbook, stored_logbook }
import ./rules/estimate { next_look }
import ./rules/game { Game, Trial }
import ./rules/keys { name_key, waiting_key }
import ./words { seconds }

with test_tabs

fn games_in(tab: BrowserTab) -> List<Text> {
  tab.click("See your last report")
  names = tab.texts(css(".history .row-link"))
  tab.click("Home")
  names
}

fn expect_first_look_from(carried: [Trial], tab: BrowserTab, player: Id) {
  order = stored_logbook(tab, player).unfinished?.next_order() else panic("No game has started.")
  expect tally(tab).look == seconds(F64(next_look(carried, order.recipe)))
  tab.click("Home")
}

test "each player's looks carry on from their own latest game, whichever is in the report" {
  tab = open_players([
    save_with([slow_game, quick_game]),
    save_with([]),
    save_with([quick_game, guessed_game]),
  ])
  tab.click("See your last report")
  tab.click("Game 1")
  tab.click("Play again")
  expect_first_look_from(quick_game.trials, tab, ann)
  for (id, name) in [(ben, "Ben"), (cy, "Cy")] {
    switch_to(tab, name)
    tab.click("Start")
    expect_first_look_from([], tab, id)
  }
}

test "an eleventh game pushes out only its own player's first, and the others still replay" {
  set_time_limit(120s)
  var games = List.filled_by(10, i => game_with(u32(i), right: 20, wrong: 12))
  games[3] = json.decode<Logbook>(pinned_logbook).finished[0]
  tab = open_players([
    save_with(games, game_with(11, right: 31, wrong: 0)),
    save_with([slow_game, quick_game]),
  ])
  tab.click("Go on from maze 32")
  answer(tab, "North")
  tab.click("See your report")
  expect tab.texts(css(".history .row-link")) == List.filled_by(10, i => "Game {11 - i}")

  tab.click("Game 4")
  trials = games[3].trials
  longest_miss = trials.filter(trial => not trial.is_right()).map(trial => trial.look).max()
  worst = trials.find_where(trial => not trial.is_right() and trial.look == longest_miss)
    else panic("None was missed.")
  for step in 0..32 {
    maze = (worst + step) % 32
    gate = gate_names[maze % 4]
    expect tab.texts(css(".caption p"))[0].starts_with("Maze {maze + 1} had")
    expect tab.attribute(css(".gate.opened"), "aria-label") == "{gate} gate"
    tab.click("Later maze")
  }

  tab.click("Home")
  switch_to(tab, "Ben")
  tab.click("See your last report")
  expect listed_games(tab) == ["Game 2 | 24 of 32 | 25.6", "Game 1 | 24 of 32 | 7.3"]
}

test "another player's moves don't end a round, but being forgotten does" {
  set_time_limit(300s)
  first = open_players([save_with([], ten_answers), save_with([])])
  first.click("Go on from maze 11")
  wait_for_mist(first)

  second = open_page()
  switch_to(second, "Ben")
  second.click("Start")
  for _ in 0..3 {
    answer(second, "North")
    second.click("Next maze")
  }

  second.click("Home")
  rename_player(second, "Ben", "Benjamin")
  expect prompt(first) == "Which gate?" and who(first) == "Ann"
  answer(first, "North")
  first.click("Next maze")
  wait_for_mist(first)
  expect heading(first) == "Maze 12 of 32" and choices(second)[0] == "Go on from maze 4"

  forget_player(second, "Ann")
  add_player(second, "Ann")
  expect who(first) == "Benjamin" and choices(first)[0] == "Go on from maze 4"
  first.press("up")
  first.reload()
  expect who(first) == "Ann" and choices(first) == ["Start"]
}

test "a tab that slept while its player was forgotten gives the answer to nobody" {
  same_game = save_with([], ten_answers)
  tab = open_players([same_game, same_game])
  tab.click("Go on from maze 11")
  wait_for_mist(tab)
  for key in [logbook_key(ann), name_key(ann), waiting_key(ann)] {
    tab.store(:local, key, none, is_heard: false)
  }

  tab.store(:local, name_key(ben), `{"name":"Ann"}`, is_heard: false)
  before = all_stored(tab)
  tab.press("up")
  expect all_stored(tab) == before and choices(tab)[0] == "Go on from maze 11"
}

const five_answers = game_with(seed: 5, right: 3, wrong: 2)

test "a question closes when its player is forgotten in another tab, and stays when another is" {
  set_time_limit(120s)
  tab = open_players([save_with([], ten_answers), save_with([], five_answers)])
  is_starting_over = each(true, false)
  question = if is_starting_over { "Start a new game?" } else { "Forget Ann?" }
  if not is_starting_over { tab.click("Players") }
  tab.click(if is_starting_over { "Start over" } else { "Forget Ann" })
  expect tab.is_visible(question)

  forgotten = each("Ann", "Ben")
  forget_player(open_page(), forgotten)
  expect tab.is_visible(question) == (forgotten == "Ben")
  if forgotten == "Ann" {
    expect tab.count(css("dialog")) == 0 and who(tab) == "Ben"
    tab.click("Go on from maze 6")
  } else if is_starting_over {
    tab.click("New game")
    expect heading(tab) == "Maze 1 of 32" and who(tab) == "Ann"
  } else {
    tab.click("Forget them")
    expect who(tab) == "Player 1" and choices(tab) == ["Start"]
  }
}

test "each question, wherever it was asked, lasts just as long as the player that it's about" {
  set_time_limit(120s)
  (first, second, about) = each(
    ("Start over", "", "Ann"),
    ("Players", "Forget Ann", "Ann"),
    ("Players", "Forget Ben", "Ben"),
    ("See your last report", "Play again", "Ann"),
    ("See your last report", "Forget my games", "Ann"),
  )
  same_game = save_with([quick_game], ten_answers)
  tab = open_players([same_game, same_game, same_game])
  for button in [first, second] {
    if button != "" { tab.click(button) }
  }

  other = open_page()
  for name in ["Cy", about] {
    expect tab.count(css("dialog:not(.players)")) == 1
    forget_player(other, name)
  }

  // It's as if it had been cancelled, and nothing more is said.
  expect tab.count(css("dialog:not(.players), .toast, #notices p")) == 0
  expect tab.stored(:local, logbook_key(if about == "Ann" { ben } else { ann })) == same_game
}

test "a yes that was meant for a forgotten player costs the next one nothing" {
  set_time_limit(120s)
  same_game = save_with([quick_game], ten_answers)
  tab = open_players([same_game, same_game])
  (button, yes) = each(("Play again", "New game"), ("Forget my games", "Forget them"))
  tab.click("See your last report")
  tab.click(button)
  is_heard = each(true, false)
  for key in [logbook_key(ann), name_key(ann)] { tab.store(:local, key, none, is_heard: is_heard) }
  before = all_stored(tab)
  expect tab.is_visible(yes) == not is_heard
  if not is_heard { tab.click(yes) }
  expect all_stored(tab) == before and who(tab) == "Ben" and choices(tab)[0] == "Go on from maze 11"
}

test "two tabs of a first visit have the same Player 1, and the same new one after forgetting" {
  set_time_limit(120s)
  (first, second) = (open_page(), open_page())
  for _ in 0..2 {
    first.click("Start")
    answer(first, "North")
    expect choices(second)[0] == "Go on from maze 2" and player_names(second) == ["Player 1"]
    forget_player(second, "Player 1")
    expect choices(first) == ["Start"] and first.stored_keys(:local).is_empty()
  }
}

test "forgetting a player removes all of theirs and none of another's, with the storage full" {
  set_time_limit(120s)
  tab = open_players([
    save_with(three_games(1)),
    with_short_look(save_with([guessed_game] + three_games(20)), game: 1),
  ])
  rename_player(tab, "Ben", "Benjamin")
  switch_to(tab, "Benjamin")
  tab.click("OK")
  bens_look = `"look":3110,`
  expect all_stored(tab).count(((_, text)) => text?.contains(bens_look) == true) == 2
  tab.set_storage_full(true)

  before = all_stored(tab)
  tab.click("See your last report")
  tab.click("Forget my games")
  expect tab.is_visible("Forget Benjamin?")
  tab.click("Cancel")
  expect all_stored(tab) == before and is_anywhere(tab, "Benjamin")

  tab.click("Forget my games")
  tab.click("Forget them")
  tab.reload()
  expect not is_anywhere(tab, "Ben") and not is_anywhere(tab, bens_look)
  expect player_names(tab) == ["Ann"] and tab.stored(:local, "logbook") == save_with(three_games(1))

  forget_player(tab, "Ann")
  for _ in 0..2 {
    expect player_names(tab) == ["Player 1"] and choices(tab) == ["Start"]
    expect not is_anywhere(tab, "Ann") and not is_anywhere(tab, `"look"`)
    tab.reload()
  }
}

test "with the storage full, switching drops nothing, and it's all saved once there's room" {
  set_time_limit(120s)
  tab = open_players([save_with([], ten_answers), save_with([])])
  tab.set_storage_full(true)
  tab.click("Go on from maze 11")
  answer(tab, "North")
  tab.click("Home")
  add_player(tab, "Cy")
  switch_to(tab, "Ann")
  expect choices(tab)[0] == "Go on from maze 12"
  tab.set_storage_full(false)
  switch_to(tab, "Ben")
  tab.reload()
  expect player_names(tab) == ["Ann", "Ben", "Cy"]
  switch_to(tab, "Ann")
  expect choices(tab)[0] == "Go on from maze 12"
}

test "an answer that there was no room for doesn't bring back a forgotten player" {
  set_time_limit(120s)
  first = open_page()
  add_player(first, "Ben")
  second = open_page()
  first.set_storage_full(true)
  first.click("Start")
  answer(first, "North")
  first.set_storage_full(false)
  forget_player(second, "Ben")
  expect who(first) == "Player 1"
  first.click("Start")
  expect player_names(second) == ["Player 1"] and not is_anywhere(first, `"gate"`)
}

test "damage to a game brings the notice to just its own player" {
  set_time_limit(120s)
  tab = open_players([
    save_with(three_games(1), ten_answers),
    with_short_look(save_with(three_games(20)), game: 2),
  ])
  expect games_in(tab) == ["Game 3", "Game 2", "Game 1"] and tab.count(css(".notice")) == 0
  tab.click("Go on from maze 11")
  answer(tab, "North")
  tab.reload()
  expect tab.count(css(".notice")) == 0
  switch_to(tab, "Ben")
  expect games_in(tab) == ["Game 3", "Game 1"] and tab.count(css(".notice")) == 1
}

test "a player whose name can't be read keeps their games, with no notice" {
  set_time_limit(120s)
  tab = open_players([save_with(three_games(1)), save_with(three_games(20))])
  tab.store(:local, name_key(ben), each(some(`{"name":7}`), some(`{"na`), none))
  switch_to(tab, "Player 1")
  expect games_in(tab) == ["Game 3", "Game 2", "Game 1"] and tab.count(css(".notice")) == 0
}

test "such a player keeps their N when a lower one comes free" {
  tab = open_players([save_with([]), save_with([])])
  for id in [ann, ben] { tab.store(:local, name_key(id), "") }
  if each(true, false) {
    forget_player(tab, "Player 1")
  } else {
    rename_player(tab, "Player 1", "Ann")
  }

  tab.reload()
  expect player_names(tab).last() == "Player 2"
}

test "a save that's cut short costs no name, and no other player's games" {
  tab = open_players([save_with(three_games(1)), save_with(three_games(20)).first_bytes(5000)])
  expect games_in(tab).size == 3
  switch_to(tab, "Ben")
  expect choices(tab) == ["Start"] and tab.count(css(".notice")) == 1
}

// A plain model of one player, who is known by their name. `maze` is how their unanswered round
// looked.
data Modeled { name: Text, answers: Int = 0, maze: RoundShown? = none }

// A plain model of one tab. It waits while it has a round under the mist.
data Seat { tab: BrowserTab, name: Text, is_waiting: Bool = false }

fn expect_as_modeled(seat: Seat, players: [Modeled]) {
  player = players.first_where(one => one.name == seat.name) else panic("They've gone.")
  answers = player.answers
  expect who(seat.tab) == seat.name
  if seat.is_waiting {
    expect heading(seat.tab) == "Maze {answers + 1} of 32" and prompt(seat.tab) == "Which gate?"
    expect round_shown(seat.tab) == player.maze
  } else {
    expect choices(seat.tab)[0]
      == if answers == 0 and player.maze is none {
        "Start"
      } else {
        "Go on from maze {answers + 1}"
      }
  }
}

test "whatever two tabs do, each has the player, the answers and the maze that a plain model gives" {
  set_time_limit(400s)
  var rng = random.new(each(1, 2))
  var players: List<Modeled> = [Modeled { name: "Player 1" }], last_chosen: Text? = none
  var seats = List.filled_by(2, _ => Seat { tab: open_page(), name: "Player 1" })
  for step in 0..40 {
    (at, picked) = (rng.below(2), rng.below(players.size))
    (tab, playing, name) = (seats[at].tab, copy seats[at].name, copy players[picked].name)
    if seats[at].is_waiting {
      // A round is often left waiting, so that the other tab's moves can meet it.
      if rng.chance(0.3) { continue }
      if rng.chance(0.5) {
        tab.press("up")
        for edit one in players {
          if one.name == playing { one = Modeled { name: playing, answers: one.answers + 1 } }
        }

        for edit seat in seats { seat.is_waiting = seat.is_waiting and seat.name != playing }
      }

      tab.click("Home")
      seats[at].is_waiting = false
    } else {
      match rng.below(7) {
        0 if players.size < 8 => {
          add_player(tab, "Added {step}")
          players.push(Modeled { name: "Added {step}" })
          (seats[at].name, last_chosen) = ("Added {step}", "Added {step}")
        }
        1 => {
          switch_to(tab, name)
          (seats[at].name, last_chosen) = (copy name, copy name)
        }
        2 => {
          rename_player(tab, name, "Renamed {step}")
          players[picked].name = "Renamed {step}"
          for edit seat in seats {
            if seat.name == name { seat.name = "Renamed {step}" }
          }

          if last_chosen == name { last_chosen = "Renamed {step}" }
        }
        3 => {
          forget_player(tab, name)
          _ = players.remove(picked)
          if players.is_empty() { players.push(Modeled { name: "Player 1" }) }
          for edit seat in seats {
            if seat.name == name { seat = Seat { tab: seat.tab, name: players[0].name } }
          }

          if last_chosen == name { last_chosen = none }
        }
        4 => {
          tab.reload()
          seats[at].name = last_chosen else players[0].name
        }
        else => {
          tab.click(css(".actions .primary"))
          for edit one in players {
            if one.name == playing and one.maze is none {
              wait_for_mist(tab)
              one.maze = round_shown(tab)
            }
          }

          seats[at].is_waiting = true
        }
      }
    }

    for seat in seats { expect_as_modeled(seat, players) }
  }

  expect player_names(open_page()) == players.map(one => one.name)
}
