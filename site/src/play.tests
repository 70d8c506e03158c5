import json
import test_tabs { css, wait }
import ./helpers/driver { answer, choices, heading, look, tally, wait_for_mist }
import ./helpers/made_up { after_rounds, play_rounds, quick_game, save_with, slow_game }
import ./helpers/opening { open_page, open_save }
import ./helpers/stored { stored_logbook }
import ./rules/estimate { next_look }
import ./rules/logbook { Logbook }
import ./words { seconds }

with test_tabs

test "a reload while the water runs keeps the answer, and the game goes on from there" {
  tab = open_page()
  tab.click("Start")
  wait_for_mist(tab)
  tab.press("up")
  tab.reload()
  tab.click("Go on from maze 2")
  expect heading(tab) == "Maze 2 of 32"
}

test "going home in the middle of a round doesn't give a second look at its maze" {
  set_time_limit(120s)
  tab = open_save(json.encode(after_rounds(3)))
  tab.click("Go on from maze 4")
  first = look(tab)
  tab.click("Home")
  tab.click("Go on from maze 4")
  expect look(tab).route() != first.route()
}

test "starting over asks first" {
  tab = open_save(json.encode(after_rounds(3)))
  tab.click("Start over")
  expect tab.is_visible("You'll lose the 3 answers in your unfinished game.")
  tab.press("escape")
  expect tab.is_visible("Go on from maze 4")
  tab.click("Start over")
  tab.click("New game")
  expect heading(tab) == "Maze 1 of 32"
}

test "the last maze leads to the report" {
  tab = open_save(json.encode(after_rounds(31)))
  tab.click("Go on from maze 32")
  answer(tab, "North")
  expect heading(tab) == "Maze 32 of 32"
  tab.click("See your report")
  expect tab.is_visible("Play again")
}

test "two tabs that have the same round can't both answer it" {
  set_time_limit(120s)
  first = open_save(json.encode(after_rounds(3)))
  second = open_page()
  for tab in [first, second] {
    tab.click("Go on from maze 4")
    wait_for_mist(tab)
  }

  first.press("up")
  second.press("down")
  wait(1s)
  expect second.is_visible("Go on from maze 5")
  expect heading(first) == "Maze 4 of 32"
}

test "the game can be played when nothing can be saved" {
  tab = open_page()
  tab.set_storage_full(true)
  tab.click("Start")
  answer(tab, "North")
  tab.click("Next maze")
  expect heading(tab) == "Maze 2 of 32"
}

test "a logbook that can't be read is set aside" {
  tab = open_save(`{"finished": [{"plan": [], "trials": []}]}`)
  expect tab.is_visible("Start") and tab.count(css(".actions button")) == 1
}

test "the look gets shorter for someone who's right, and longer for someone who isn't" {
  var looks = List<F64>()
  tab = open_page()
  for is_right in [true, false] {
    var book = Logbook()
    book.start(1)
    play_rounds(edit book, 10, _ => (1500, is_right))
    tab.store(:local, "logbook", json.encode(book))
    tab.click("Go on from maze 11")
    looks.push(tally(tab).look_in_seconds())
  }

  expect looks[0] < 1.5 < looks[1]
}

test "a game's looks carry on from the latest finished game" {
  tab = open_save(save_with([slow_game, quick_game]))
  tab.click("Start")
  order = stored_logbook(tab).unfinished?.next_order() else panic("No game has started.")
  expect tally(tab).look == seconds(F64(next_look(quick_game.trials, order.recipe)))
}

test "if another tab forgets the games while the water runs, this one just goes home" {
  tab = open_save(json.encode(after_rounds(3)))
  tab.click("Go on from maze 4")
  wait_for_mist(tab)
  tab.press("up")
  tab.store(:local, "logbook", json.encode(Logbook()))
  wait(2s)
  expect choices(tab) == ["Start"]
}

test "a tab that hasn't yet heard of another's save can't undo it by answering" {
  tab = open_save(json.encode(after_rounds(3)))
  tab.click("Go on from maze 4")
  wait_for_mist(tab)
  newer = each(after_rounds(4), after_rounds(32), Logbook())
  tab.store(:local, "logbook", json.encode(newer), is_heard: false)
  tab.press("up")
  wait(2s)
  expect stored_logbook(tab) == newer and heading(tab) == "One Look at the Maze"
}

test "a tab that hasn't yet heard of another's answers asks before it drops them" {
  tab = open_page()
  tab.store(:local, "logbook", json.encode(after_rounds(3)), is_heard: false)
  tab.click("Start")
  expect stored_logbook(tab) == after_rounds(3)
  expect tab.is_visible("You'll lose the 3 answers in your unfinished game.")
  tab.click("New game")
  expect heading(tab) == "Maze 1 of 32"
}

test "nor does Play again drop them, in a report that was left open" {
  var book = after_rounds(32)
  tab = open_save(json.encode(book))
  tab.click("See your last report")
  book.start(2)
  play_rounds(edit book, 3, _ => (1500, true))
  tab.store(:local, "logbook", json.encode(book), is_heard: false)
  tab.click("Play again")
  expect stored_logbook(tab) == book
  if each(true, false) {
    tab.click("New game")
    expect heading(tab) == "Maze 1 of 32" and stored_logbook(tab).finished == book.finished
  } else {
    tab.press("escape")
    expect stored_logbook(tab) == book and tab.is_visible("Go on from maze 4")
  }
}

test "a yes to losing 3 answers doesn't drop the 30 that another tab has got to since" {
  tab = open_save(json.encode(after_rounds(3)))
  tab.click("Start over")
  tab.store(:local, "logbook", json.encode(after_rounds(30)), is_heard: each(true, false))
  tab.click("New game")
  expect stored_logbook(tab).unfinished?.trials.size == 30
  expect tab.is_visible("You'll lose the 30 answers in your unfinished game.")
  tab.click("New game")
  expect heading(tab) == "Maze 1 of 32"
}
