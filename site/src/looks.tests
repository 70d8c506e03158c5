// How long the looks are, and which earlier games they carry on from.
import json
import test_tabs { BrowserTab }
import ./helpers/driver { switch_to, tally }
import ./helpers/made_up { guessed_game, play_rounds, quick_game, save_with, slow_game }
import ./helpers/opening { open_page, open_players, open_save }
import ./helpers/stored { ann, ben, cy, stored_logbook }
import ./rules/estimate { next_look }
import ./rules/game { Trial }
import ./rules/logbook { Logbook }
import ./rules/roster { Id }
import ./words { seconds }

with test_tabs

test "the look gets shorter for someone who's right, and longer for someone who isn't" {
  var looks = List<F64>()
  tab = open_page()
  for is_right in [true, false] {
    var book = Logbook()
    book.start(1)
    play_rounds(edit book, 10, _ => (1500, is_right))
    tab.store(:local, "logbook", json.encode(book))
    tab.click("Go on from maze 11")
    looks.push(tally(tab).look_in_seconds())
  }

  expect looks[0] < 1.5 < looks[1]
}

test "a game's looks carry on from the latest finished game" {
  tab = open_save(save_with([slow_game, quick_game]))
  tab.click("Start")
  order = stored_logbook(tab).unfinished?.next_order() else panic("No game has started.")
  expect tally(tab).look == seconds(F64(next_look(quick_game.trials, order.recipe)))
}

fn expect_first_look_from(carried: [Trial], tab: BrowserTab, player: Id) {
  order = stored_logbook(tab, player).unfinished?.next_order() else panic("No game has started.")
  expect tally(tab).look == seconds(F64(next_look(carried, order.recipe)))
  tab.click("Home")
}

test "each player's looks carry on from their own latest game, whichever is in the report" {
  tab = open_players([
    save_with([slow_game, quick_game]),
    save_with([]),
    save_with([quick_game, guessed_game]),
  ])
  tab.click("See your last report")
  tab.click("Game 1")
  tab.click("Play again")
  expect_first_look_from(quick_game.trials, tab, ann)
  for (id, name) in [(ben, "Ben"), (cy, "Cy")] {
    switch_to(tab, name)
    tab.click("Start")
    expect_first_look_from([], tab, id)
  }
}
