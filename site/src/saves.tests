// What the page does with a save that's damaged.
import json
import test_tabs { BrowserTab, css }
import ./driver { open_page }
import ./rules/players { game_with }

with test_tabs

const notice = "At least one saved game couldn't be read, and has been left out."

const game_a = json.encode(game_with(seed: 1, right: 23, wrong: 9))
const game_b = json.encode(game_with(seed: 2, right: 20, wrong: 12))
const game_c = json.encode(game_with(seed: 3, right: 26, wrong: 6))
const game_d = json.encode(game_with(seed: 4, right: 7, wrong: 3))

fn save_of(finished: [Str], unfinished: Str? = none) -> Text {
  rest = if unfinished is some(game) { `,"unfinished":` + game } else { "" }
  `{"finished":[` + finished.join(",") + "]" + rest + "}"
}

// Changes one field of a game's first answer.
fn with_first(game: Str, field: Str, value: Str) -> Text {
  (before, some(after)) = game.cut_text("\"{field}\":") else panic("There's no such field.")
  (_, some(rest)) = after.cut(',') else panic("That's the last field.")
  "{before}\"{field}\":{value},{rest}"
}

fn open_save(text: Str) -> BrowserTab {
  tab = open_page()
  tab.store(:local, "logbook", text)
  tab.reload()
  tab
}

fn choices(tab: BrowserTab) -> List<Text> { tab.texts(css(".actions button")) }

fn score(tab: BrowserTab) -> Text { tab.texts(css(".score dd"))[0] }

// The whole report, with the games counted together.
fn pooled_report(tab: BrowserTab, games: Int) -> List<Text> {
  tab.click("Last {games} games")
  tab.texts(css(".findings, .replays"))
}

test "a look of 7 ms in one game costs only that game" {
  set_time_limit(120s)
  tab = open_save(save_of([game_a, with_first(game_b, "look", "7"), game_c], game_d))
  expect choices(tab) == ["Go on from maze 11", "Start over", "See your last report"]
  expect tab.is_visible(notice)
  tab.click("See your last report")
  expect score(tab) == "26 of 32"
  report = pooled_report(tab, 2)
  expect score(tab) == "49 of 64" and tab.has_text(css(".picks"), "was right 16 times")
  expect tab.count(css(".cost")) == 3

  tab.store(:local, "logbook", save_of([game_a, game_c]))
  tab.click("See your last report")
  expect pooled_report(tab, 2) == report
}
