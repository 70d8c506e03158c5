// The two questions, "Start a new game?" and "Forget Ann?".
import json
import test_tabs { css }
import ./helpers/driver { choices, forget_player, heading, score, who }
import ./helpers/made_up {
  after_rounds, game_with, games_by, middling_eye, play_rounds, quick_game, save_with, ten_answers,
}
import ./helpers/opening { open_page, open_players, open_report, open_save }
import ./helpers/stored { all_stored, ann, ben, stored_logbook }
import ./rules/keys { logbook_key, name_key }

with test_tabs

test "starting over asks first" {
  tab = open_save(json.encode(after_rounds(3)))
  tab.click("Start over")
  expect tab.is_visible("You'll lose the 3 answers in your unfinished game.")
  tab.press("escape")
  expect tab.is_visible("Go on from maze 4")
  tab.click("Start over")
  tab.click("New game")
  expect heading(tab) == "Maze 1 of 32"
}

test "playing again from an old report asks before it drops an unfinished game" {
  tab = open_report(games_by([middling_eye]), unfinished: game_with(seed: 9, right: 0, wrong: 1))
  expect score(tab) == "24 of 32"
  tab.click("Play again")
  expect tab.is_visible("You'll lose the 1 answer in your unfinished game.")
}

test "games are forgotten only when that's confirmed" {
  tab = open_report(games_by([middling_eye]))
  expect tab.texts(css(".who")) == ["Player 1 is playing"]
  tab.click("Forget my games")
  expect tab.is_visible("Forget Player 1?")
  tab.press("escape")
  tab.reload()
  tab.click("See your last report")
  tab.click("Forget my games")
  tab.click("Forget them")
  tab.reload()
  expect choices(tab) == ["Start"]
}

test "a tab that hasn't yet heard of another's answers asks before it drops them" {
  tab = open_page()
  tab.store(:local, "logbook", json.encode(after_rounds(3)), is_heard: false)
  tab.click("Start")
  expect stored_logbook(tab) == after_rounds(3)
  expect tab.is_visible("You'll lose the 3 answers in your unfinished game.")
  tab.click("New game")
  expect heading(tab) == "Maze 1 of 32"
}

test "Play again, in a report that was left open, asks before it drops another tab's answers" {
  var book = after_rounds(32)
  tab = open_save(json.encode(book))
  tab.click("See your last report")
  book.start(2)
  play_rounds(edit book, 3, _ => (1500, true))
  tab.store(:local, "logbook", json.encode(book), is_heard: false)
  tab.click("Play again")
  expect stored_logbook(tab) == book
  if each(true, false) {
    tab.click("New game")
    expect heading(tab) == "Maze 1 of 32" and stored_logbook(tab).finished == book.finished
  } else {
    tab.press("escape")
    expect stored_logbook(tab) == book and tab.is_visible("Go on from maze 4")
  }
}

test "a yes to losing 3 answers doesn't drop the 30 that another tab has got to since" {
  tab = open_save(json.encode(after_rounds(3)))
  tab.click("Start over")
  tab.store(:local, "logbook", json.encode(after_rounds(30)), is_heard: each(true, false))
  tab.click("New game")
  expect stored_logbook(tab).unfinished?.trials.size == 30
  expect tab.is_visible("You'll lose the 30 answers in your unfinished game.")
  tab.click("New game")
  expect heading(tab) == "Maze 1 of 32"
}

const five_answers = game_with(seed: 5, right: 3, wrong: 2)

test "a question closes when its player is forgotten in another tab, and stays when another is" {
  set_time_limit(120s)
  tab = open_players([save_with([], ten_answers), save_with([], five_answers)])
  is_starting_over = each(true, false)
  question = if is_starting_over { "Start a new game?" } else { "Forget Ann?" }
  if not is_starting_over { tab.click("Players") }
  tab.click(if is_starting_over { "Start over" } else { "Forget Ann" })
  expect tab.is_visible(question)

  forgotten = each("Ann", "Ben")
  forget_player(open_page(), forgotten)
  expect tab.is_visible(question) == (forgotten == "Ben")
  if forgotten == "Ann" {
    expect tab.count(css("dialog")) == 0 and who(tab) == "Ben"
    tab.click("Go on from maze 6")
  } else if is_starting_over {
    tab.click("New game")
    expect heading(tab) == "Maze 1 of 32" and who(tab) == "Ann"
  } else {
    tab.click("Forget them")
    expect who(tab) == "Player 1" and choices(tab) == ["Start"]
  }
}

test "each question, wherever it was asked, lasts just as long as the player that it's about" {
  set_time_limit(120s)
  (first, second, about) = each(
    ("Start over", "", "Ann"),
    ("Players", "Forget Ann", "Ann"),
    ("Players", "Forget Ben", "Ben"),
    ("See your last report", "Play again", "Ann"),
    ("See your last report", "Forget my games", "Ann"),
  )
  same_game = save_with([quick_game], ten_answers)
  tab = open_players([same_game, same_game, same_game])
  for button in [first, second] {
    if button != "" { tab.click(button) }
  }

  other = open_page()
  for name in ["Cy", about] {
    expect tab.count(css("dialog:not(.players)")) == 1
    forget_player(other, name)
  }

  // It's as if it had been cancelled, and nothing more is said.
  expect tab.count(css("dialog:not(.players), .toast, #notices p")) == 0
  expect tab.stored(:local, logbook_key(if about == "Ann" { ben } else { ann })) == same_game
}

test "a yes that was meant for a forgotten player costs the next one nothing" {
  set_time_limit(120s)
  same_game = save_with([quick_game], ten_answers)
  tab = open_players([same_game, same_game])
  (button, yes) = each(("Play again", "New game"), ("Forget my games", "Forget them"))
  tab.click("See your last report")
  tab.click(button)
  is_heard = each(true, false)
  for key in [logbook_key(ann), name_key(ann)] { tab.store(:local, key, none, is_heard: is_heard) }
  before = all_stored(tab)
  expect tab.is_visible(yes) == not is_heard
  if not is_heard { tab.click(yes) }
  expect tab.count(css("dialog, .toast, #notices p")) == 0
  expect all_stored(tab) == before and who(tab) == "Ben" and choices(tab)[0] == "Go on from maze 11"
}
