// Several tabs of one browser, including a tab that has slept through what another saved.
import json
import random
import test_tabs { BrowserTab, css, wait }
import ./helpers/driver {
  RoundShown, add_player, answer, choices, forget_player, heading, player_names, prompt,
  rename_player, round_shown, switch_to, wait_for_mist, who,
}
import ./helpers/made_up { after_rounds, save_with, ten_answers }
import ./helpers/opening { open_page, open_players, open_save }
import ./helpers/stored { all_stored, ann, ben, stored_logbook }
import ./rules/keys { logbook_key, name_key, waiting_key }
import ./rules/logbook { Logbook }

with test_tabs

test "two tabs that have the same round can't both answer it" {
  set_time_limit(120s)
  first = open_save(json.encode(after_rounds(3)))
  second = open_page()
  for tab in [first, second] {
    tab.click("Go on from maze 4")
    wait_for_mist(tab)
  }

  first.press("up")
  second.press("down")
  wait(1s)
  expect second.is_visible("Go on from maze 5")
  expect heading(first) == "Maze 4 of 32"
}

test "if another tab forgets the games while the water runs, this one just goes home" {
  tab = open_save(json.encode(after_rounds(3)))
  tab.click("Go on from maze 4")
  wait_for_mist(tab)
  tab.press("up")
  tab.store(:local, "logbook", json.encode(Logbook()))
  wait(2s)
  expect choices(tab) == ["Start"]
}

test "a tab that hasn't yet heard of another's save can't undo it by answering" {
  tab = open_save(json.encode(after_rounds(3)))
  tab.click("Go on from maze 4")
  wait_for_mist(tab)
  newer = each(after_rounds(4), after_rounds(32), Logbook())
  tab.store(:local, "logbook", json.encode(newer), is_heard: false)
  tab.press("up")
  wait(2s)
  expect stored_logbook(tab) == newer and heading(tab) == "One Look at the Maze"
}

test "another player's moves don't end a round, but being forgotten does" {
  set_time_limit(300s)
  first = open_players([save_with([], ten_answers), save_with([])])
  first.click("Go on from maze 11")
  wait_for_mist(first)

  second = open_page()
  switch_to(second, "Ben")
  second.click("Start")
  for _ in 0..3 {
    answer(second, "North")
    second.click("Next maze")
  }

  second.click("Home")
  rename_player(second, "Ben", "Benjamin")
  expect prompt(first) == "Which gate?" and who(first) == "Ann"
  answer(first, "North")
  first.click("Next maze")
  wait_for_mist(first)
  expect heading(first) == "Maze 12 of 32" and choices(second)[0] == "Go on from maze 4"

  forget_player(second, "Ann")
  add_player(second, "Ann")
  expect who(first) == "Benjamin" and choices(first)[0] == "Go on from maze 4"
  first.press("up")
  first.reload()
  expect who(first) == "Ann" and choices(first) == ["Start"]
}

test "a tab that slept while its player was forgotten gives the answer to nobody" {
  same_game = save_with([], ten_answers)
  tab = open_players([same_game, same_game])
  tab.click("Go on from maze 11")
  wait_for_mist(tab)
  for key in [logbook_key(ann), name_key(ann), waiting_key(ann)] {
    tab.store(:local, key, none, is_heard: false)
  }

  tab.store(:local, name_key(ben), `{"name":"Ann"}`, is_heard: false)
  before = all_stored(tab)
  tab.press("up")
  expect all_stored(tab) == before and choices(tab)[0] == "Go on from maze 11"
}

test "two tabs of a first visit have the same Player 1, and the same new one after forgetting" {
  set_time_limit(120s)
  (first, second) = (open_page(), open_page())
  for _ in 0..2 {
    first.click("Start")
    answer(first, "North")
    expect choices(second)[0] == "Go on from maze 2" and player_names(second) == ["Player 1"]
    forget_player(second, "Player 1")
    expect choices(first) == ["Start"] and first.stored_keys(:local).is_empty()
  }
}

// A plain model of one player, who is known by their name. `maze` is how their unanswered round
// looked.
data Modeled { name: Text, answers: Int = 0, maze: RoundShown? = none }

// A plain model of one tab. It waits while it has a round under the mist.
data Seat { tab: BrowserTab, name: Text, is_waiting: Bool = false }

fn expect_as_modeled(seat: Seat, players: [Modeled]) {
  player = players.first_where(one => one.name == seat.name) else panic("They've gone.")
  answers = player.answers
  expect who(seat.tab) == seat.name
  if seat.is_waiting {
    expect heading(seat.tab) == "Maze {answers + 1} of 32" and prompt(seat.tab) == "Which gate?"
    expect round_shown(seat.tab) == player.maze
  } else {
    expect choices(seat.tab)[0]
      == if answers == 0 and player.maze is none {
        "Start"
      } else {
        "Go on from maze {answers + 1}"
      }
  }
}

test "whatever two tabs do, each has the player, the answers and the maze that a plain model gives" {
  set_time_limit(400s)
  var rng = random.new(each(1, 2))
  var players: List<Modeled> = [Modeled { name: "Player 1" }], last_chosen: Text? = none
  var seats = List.filled_by(2, _ => Seat { tab: open_page(), name: "Player 1" })
  for step in 0..40 {
    (at, picked) = (rng.below(2), rng.below(players.size))
    (tab, playing, name) = (seats[at].tab, copy seats[at].name, copy players[picked].name)
    if seats[at].is_waiting {
      // A round is often left waiting, so that the other tab's moves can meet it.
      if rng.chance(0.3) { continue }
      if rng.chance(0.5) {
        tab.press("up")
        for edit one in players {
          if one.name == playing { one = Modeled { name: playing, answers: one.answers + 1 } }
        }

        for edit seat in seats { seat.is_waiting = seat.is_waiting and seat.name != playing }
      }

      tab.click("Home")
      seats[at].is_waiting = false
    } else {
      match rng.below(7) {
        0 if players.size < 8 => {
          add_player(tab, "Added {step}")
          players.push(Modeled { name: "Added {step}" })
          (seats[at].name, last_chosen) = ("Added {step}", "Added {step}")
        }
        1 => {
          switch_to(tab, name)
          (seats[at].name, last_chosen) = (copy name, copy name)
        }
        2 => {
          rename_player(tab, name, "Renamed {step}")
          players[picked].name = "Renamed {step}"
          for edit seat in seats {
            if seat.name == name { seat.name = "Renamed {step}" }
          }

          if last_chosen == name { last_chosen = "Renamed {step}" }
        }
        3 => {
          forget_player(tab, name)
          _ = players.remove(picked)
          if players.is_empty() { players.push(Modeled { name: "Player 1" }) }
          for edit seat in seats {
            if seat.name == name { seat = Seat { tab: seat.tab, name: players[0].name } }
          }

          if last_chosen == name { last_chosen = none }
        }
        4 => {
          tab.reload()
          seats[at].name = last_chosen else players[0].name
        }
        else => {
          tab.click(css(".actions .primary"))
          for edit one in players {
            if one.name == playing and one.maze is none {
              wait_for_mist(tab)
              one.maze = round_shown(tab)
            }
          }

          seats[at].is_waiting = true
        }
      }
    }

    for seat in seats { expect_as_modeled(seat, players) }
  }

  expect player_names(open_page()) == players.map(one => one.name)
}
