// What the page does with a save that's damaged.
import json
import random
import test_tabs { BrowserTab, css }
import ./driver { open_page }
import ./rules/damage { Damage, damaged, save_of, with_first }
import ./rules/game { Game }
import ./rules/logbook { Logbook }
import ./rules/players { game_with }

with test_tabs

const notice = "At least one saved game couldn't be read, and has been left out."

const game_a = json.encode(game_with(seed: 1, right: 23, wrong: 9))
const game_b = json.encode(game_with(seed: 2, right: 20, wrong: 12))
const game_c = json.encode(game_with(seed: 3, right: 26, wrong: 6))
const game_d = json.encode(game_with(seed: 4, right: 7, wrong: 3))

fn open_save(text: Str) -> BrowserTab {
  tab = open_page()
  tab.store(:local, "logbook", text)
  tab.reload()
  tab
}

fn choices(tab: BrowserTab) -> List<Text> { tab.texts(css(".actions button")) }

fn score(tab: BrowserTab) -> Text { tab.texts(css(".score dd"))[0] }

// The whole report, with the games counted together.
fn pooled_report(tab: BrowserTab, games: Int) -> List<Text> {
  tab.click("Last {games} games")
  tab.texts(css(".findings, .replays"))
}

test "a look of 7 ms in one game costs only that game" {
  set_time_limit(120s)
  tab = open_save(save_of([game_a, with_first(game_b, "look", "7"), game_c], game_d))
  expect choices(tab) == ["Go on from maze 11", "Start over", "See your last report"]
  expect tab.is_visible(notice)
  tab.click("See your last report")
  expect score(tab) == "26 of 32"
  report = pooled_report(tab, 2)
  expect score(tab) == "49 of 64" and tab.has_text(css(".picks"), "was right 16 times")
  expect tab.count(css(".cost")) == 3

  tab.store(:local, "logbook", save_of([game_a, game_c]))
  tab.click("See your last report")
  expect pooled_report(tab, 2) == report
}

fn saved_games(tab: BrowserTab) -> List<Game>? {
  json.try_decode<Logbook>(try tab.stored(:local, "logbook"))?.finished
}

fn is_set_aside(tab: BrowserTab, text: Str) -> Bool {
  tab.stored_keys(:local).any(key => key != "logbook" and tab.stored(:local, key) == text)
}

// The text of a game, which is damaged one time in three, and whether it's still sound.
fn by_lot(game: Game, edit rng: random.Rng) -> (Text, Bool) {
  if rng.below(3) > 0 { return (json.encode(game), true) }
  (damaged(game, Damage.all[rng.below(Damage.all.size)]), false)
}

test "whichever games are damaged, the others are kept, the page says so and the text is set aside" {
  set_time_limit(300s)
  var rng = random.new(each(1, 2, 3))
  tab = open_page()
  var damaged_saves = List<Text>()
  for _ in 0..12 {
    var texts = List<Text>(), sound = List<Game>()
    for seed in 0..rng.below(11) {
      game = game_with(u32(seed), right: 20, wrong: 12)
      (text, is_sound) = by_lot(game, edit rng)
      texts.push(text)
      if is_sound { sound.push(game) }
    }

    answered = 2 + rng.below(30)
    (unfinished, can_go_on) = by_lot(game_with(11, right: answered, wrong: 0), edit rng)
    save = save_of(texts, unfinished)
    is_damaged = sound.size < texts.size or not can_go_on
    if is_damaged { damaged_saves.push(save) }

    // The page may be open when the damage is done.
    tab.store(:local, "logbook", save)
    if rng.chance(0.5) { tab.reload() }
    expect choices(tab)[0] == if can_go_on { "Go on from maze {answered + 1}" } else { "Start" }
    expect tab.is_visible(notice) == is_damaged

    tab.click(if can_go_on { "Start over" } else { "Start" })
    if can_go_on { tab.click("New game") }
    expect not tab.is_visible(notice)
    expect saved_games(tab) == sound
    tab.reload()
    expect tab.is_visible(notice) == is_damaged
  }

  for save in damaged_saves { expect is_set_aside(tab, save) }
}
