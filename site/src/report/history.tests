import test_tabs { BrowserTab, css, wait }
import ../helpers/driver { answer, game_names, has_notice, heading, listed_games, score }
import ../helpers/made_up { game_with, guessed_game, quick_game, save_with, slow_game, three_games }
import ../helpers/opening { open_players, open_report, open_save }
import ../helpers/sight { canvas_of }

with test_tabs

fn open_tabs(tab: BrowserTab) -> List<Text> { tab.texts(css("[role=tab][aria-selected=true]")) }

test "the report lists the games newest first, and shows the one that's picked" {
  tab = open_report([slow_game, guessed_game, quick_game])
  expect listed_games(tab)
    == ["Game 3 | 24 of 32 | 25.6", "Game 2 | 12 of 32 | No speed", "Game 1 | 24 of 32 | 7.3"]
  expect open_tabs(tab) == ["Latest game"]
  expect heading(tab) == "Your eye travels 25.6 paces a second"

  tab.click("Game 1")
  expect open_tabs(tab) == ["Game 1"] and heading(tab) == "Your eye travels 7.3 paces a second"
  expect tab.texts(css(".history [aria-current=true]")) == ["Game 1"]
  expect tab.count(css(".looks button[aria-label*=', 3.00 s,']")) == 32
  tab.click("Last 3 games")
  expect score(tab) == "60 of 96"

  tab.click("Game 2")
  expect open_tabs(tab) == ["Game 2"] and heading(tab) == "The mist kept its secrets"
  tab.click("Home")
  tab.click("See your last report")
  expect open_tabs(tab) == ["Latest game"] and tab.has_text(css("h1"), "25.6")
}

test "the report of a player's only game has no list or chart" {
  tab = open_report([quick_game])
  expect tab.count(css(".history, .chart, [role=tab]")) == 0
}

test "the chart has the speeds oldest first, with a gap for a game that has none" {
  tab = open_report([slow_game, guessed_game, quick_game])
  expect tab.texts(css(".chart .game")) == ["1", "2", "3"]
  expect tab.texts(css(".chart .bar")) == ["7.3", "25.6"]
  expect tab.count(css(".chart .slot:nth-child(2) .bar")) == 0
  bars = tab.bounding_boxes(css(".chart .bar"))
  expect bars[0].x < bars[1].x and (bars[0].height / bars[1].height).is_near(7.3 / 25.6, 0.01)
  expect tab.has_text(css(".speeds"), "Luck alone moves one game's speed by about a quarter.")
}

test "the chart is empty if no game has a speed" {
  tab = open_report([guessed_game, guessed_game])
  expect tab.texts(css(".chart .game")) == ["1", "2"] and tab.count(css(".chart .bar")) == 0
}

// A game's figures, bars and caption, and where the water runs in the replay that's showing.
fn all_shown(tab: BrowserTab) -> (List<Text>, List<Text?>, List<(Int, Int)>) {
  wait(3s)
  (
    tab.texts(css("hgroup, .score, .costs, .picks, .kinds, .replays")),
    List.filled_by(32, i => tab.attribute(css(".looks > :nth-child({i + 1})"), "aria-label")),
    canvas_of(tab).wet_spots(),
  )
}

test "a game that's picked is shown just as it was when it was the latest" {
  set_time_limit(120s)
  games = three_games(0, can_be_replayed: true)
  as_latest = [1, 2, 3].map(count => all_shown(open_report(games[..count])))
  tab = open_report(games)
  for number in [2, 1, 3] {
    tab.click("Later maze")
    tab.click("Last 3 games")
    tab.click("Game {number}")
    expect all_shown(tab) == as_latest[number - 1]
  }
}

// This is 2^56, the highest number that can be read.
const huge_numbered = game_with(seed: 2, right: 20, wrong: 12).numbered(72057594037927936)

test "a game's huge number doesn't stop the page from opening" {
  tab = open_report([huge_numbered, game_with(seed: 1, right: 23, wrong: 9)])
  expect score(tab) == "23 of 32"
}

test "a game's huge number doesn't stop the next game from being finished and kept" {
  set_time_limit(120s)
  tab = open_save(save_with([huge_numbered], game_with(seed: 4, right: 10, wrong: 21)))
  tab.click("Go on from maze 32")
  answer(tab, "North")
  tab.click("See your report")
  games = listed_games(tab)
  expect games.size == 2 and games[0].starts_with("Game 2 | {score(tab)} |")
  tab.reload()
  tab.click("See your last report")
  expect listed_games(tab) == games
}

test "a game keeps a number of a billion, and one over that becomes Game 1, with no notice" {
  set_time_limit(120s)
  (number, latest, earlier) =
    each((1_000_000_000, "Game 1000000001", "Game 1000000000"), (1_000_000_001, "Game 2", "Game 1"))
  finished = game_with(seed: 2, right: 20, wrong: 12).numbered(number)
  tab = open_players([save_with([finished], game_with(seed: 4, right: 10, wrong: 21))])
  expect not has_notice(tab)
  tab.click("Go on from maze 32")
  answer(tab, "North")
  tab.click("See your report")
  expect game_names(tab) == [latest, earlier]

  tab.reload()
  expect not has_notice(tab)
  tab.click("See your last report")
  expect game_names(tab) == [latest, earlier]
}
