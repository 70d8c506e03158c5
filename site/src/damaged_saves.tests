// What the page does with a save that's damaged, and with the copies that it sets aside.
import json
import random
import test_tabs { BrowserTab, css }
import ./helpers/damage { Damage, damaged, save_of, with_first, with_short_look }
import ./helpers/driver {
  answer, choices, forget_player, game_names, has_notice, heading, is_warning, player_names,
  rename_player, score, switch_to, wait_for_mist,
}
import ./helpers/made_up { game_with, save_with, ten_answers, three_games }
import ./helpers/opening { open_page, open_players, open_save }
import ./helpers/stored { all_stored, ann, ben, stored_logbook }
import ./rules/game { Game }
import ./rules/keys { name_key, owner }

with test_tabs

const first_game = json.encode(game_with(seed: 1, right: 23, wrong: 9))
const second_game = json.encode(game_with(seed: 2, right: 20, wrong: 12))
const third_game = json.encode(game_with(seed: 3, right: 26, wrong: 6))
const unfinished_game = json.encode(ten_answers)

const sound_save = save_of([first_game, second_game, third_game], unfinished_game)

const second_is_damaged =
  save_of([first_game, with_first(second_game, "look", "7"), third_game], unfinished_game)

const cut_short = sound_save.first_bytes(sound_save.size / 2)

fn numbered(game: Str, number: Size) -> Text {
  json.encode(json.decode<Game>(game).numbered(number))
}

// The whole report, with the games counted together.
fn pooled_report(tab: BrowserTab, games: Int) -> List<Text> {
  tab.click("Last {games} games")
  tab.texts(css(".findings, .replays"))
}

test "a look of 7 ms in one game costs only that game" {
  set_time_limit(120s)
  tab = open_save(second_is_damaged)
  expect choices(tab) == ["Go on from maze 11", "Start over", "See your last report"]
  expect has_notice(tab)
  tab.click("See your last report")
  expect score(tab) == "26 of 32"
  report = pooled_report(tab, 2)
  expect score(tab) == "49 of 64" and tab.has_text(css(".picks"), "was right 16 times")
  expect tab.count(css(".cost")) == 3

  tab.store(:local, "logbook", save_of([numbered(first_game, 1), numbered(third_game, 3)]))
  tab.click("See your last report")
  expect pooled_report(tab, 2) == report
}

test "if the latest game has lost an answer, the report and the replays are the one before's" {
  set_time_limit(120s)
  replayable_second = json.encode(game_with(seed: 2, right: 20, wrong: 12, can_be_replayed: true))
  short_third = json.encode(game_with(seed: 3, right: 26, wrong: 5))
  tab = open_save(save_of([first_game, replayable_second, short_third], unfinished_game))
  expect has_notice(tab)
  tab.click("See your last report")
  expect score(tab) == "20 of 32" and not has_notice(tab)
  expect tab.count(css(".looks .wrong")) == 12 and tab.is_visible(css("canvas"))
  expect tab.attribute("Maze 32, 1.51 s, wrong", "aria-pressed") == "true"
  tab.click("Last 2 games")
  expect score(tab) == "43 of 64"
}

test "a damaged unfinished game can't be gone on with, and Start asks nothing" {
  tab = open_save(
    save_of([first_game, second_game, third_game], with_first(unfinished_game, "gate", `"up"`))
  )
  expect has_notice(tab) and choices(tab) == ["Start", "See your last report"]
  tab.click("See your last report")
  tab.click("Last 3 games")
  expect score(tab) == "69 of 96"
  tab.click("Home")
  tab.click("Start")
  expect heading(tab) == "Maze 1 of 32"
}

// Changes the counts of one answer, which is for a long, plain maze with no forks.
fn with_counts(game: Str, paces: Int, bends: Int, forks: Int) -> Text {
  (before, some(after)) =
    game.cut_text(`"paces":28,"bends":7,"forks":0`) else panic("No answer has those counts.")
  "{before}\"paces\":{paces},\"bends\":{bends},\"forks\":{forks}{after}"
}

test "counts that an answer's kind of maze never has cost just its game" {
  set_time_limit(120s)
  tab = open_page()
  almost_done = json.encode(game_with(seed: 4, right: 31, wrong: 0))
  for (paces, bends, forks) in [
    (28, -700, 0), (28, 8, 0), (2800, 7, 0), (18, 7, 0), (28, 7, 1), (28, 7, 4),
  ] {
    tab.store(:local, "logbook", save_of([
      second_game,
      with_counts(first_game, paces, bends, forks),
    ]))
    expect has_notice(tab)
    tab.click("See your last report")
    expect score(tab) == "20 of 32" and tab.count(css(".history")) == 0
    tab.click("Home")

    tab.store(
      :local,
      "logbook",
      save_of([second_game], with_counts(almost_done, paces, bends, forks)),
    )
    expect has_notice(tab) and choices(tab) == ["Start", "See your last report"]
  }

  tab.store(:local, "logbook", save_of([second_game, with_counts(first_game, 28, 6, 0)]))
  expect not has_notice(tab)
  tab.click("See your last report")
  tab.click("Last 2 games")
  expect score(tab) == "43 of 64"
}

test "a save that's cut short is all left out, and its text is set aside whole" {
  tab = open_save(cut_short)
  expect has_notice(tab) and choices(tab) == ["Start"]
  expect tab.stored(:local, "logbook") == cut_short
  tab.click("Start")
  answer(tab, "North")
  expect tab.stored(:local, "logbook.unread") == cut_short
}

test "an unfinished game whose name in the save is damaged isn't dropped without a word" {
  save = sound_save.replace(`"unfinished"`, `"unfinishec"`)
  tab = open_save(save)
  expect has_notice(tab) and choices(tab) == ["Start", "See your last report"]
  tab.click("Start")
  expect stored_logbook(tab).finished.size == 3 and tab.stored(:local, "logbook.unread") == save
}

test "damage to any one character outside the games brings the notice" {
  set_time_limit(300s)
  tab = open_page()
  frame = save_of(["A", "B"], "D")
  stray = each("", "x")
  for at in 0..frame.size {
    if frame[at] is 'A'..='Z' { continue }
    tab.store(:local, "logbook", sound_save)
    expect not has_notice(tab)
    save = frame[..at] + stray + frame[at + 1..]
    tab.store(
      :local,
      "logbook",
      save.replace("A", first_game).replace("B", second_game).replace("D", unfinished_game),
    )
    expect has_notice(tab)
  }
}

test "a field that a later version added isn't damage" {
  tab = open_save(
    sound_save
      .replace(`{"finished"`, `{"theme":{"trials":1},"finished"`)
      .replace(`"look"`, `"wait":9,"look"`)
  )
  expect not has_notice(tab) and choices(tab)[0] == "Go on from maze 11"
}

test "a sound save is copied only if the next would lose a later version's fields" {
  has_later_field = each(true, false)
  save = if has_later_field { sound_save.replace(`"look"`, `"wait":9,"look"`) } else { sound_save }
  tab = open_save(save)
  tab.click("Go on from maze 11")
  answer(tab, "North")
  expect is_set_aside(tab, save) == has_later_field
}

test "the notice stays until OK is pressed, and comes back only for new damage" {
  set_time_limit(120s)
  tab = open_save(second_is_damaged)
  tab.click("Go on from maze 11")
  answer(tab, "North")
  expect not has_notice(tab)
  tab.reload()
  expect has_notice(tab) and choices(tab)[0] == "Go on from maze 12"
  tab.click("OK")
  expect not has_notice(tab)
  tab.reload()
  expect not has_notice(tab)
  tab.click("See your last report")
  tab.click("Last 2 games")
  expect score(tab) == "49 of 64"

  tab.store(:local, "logbook", with_first(tab.stored(:local, "logbook") else "", "look", "7"))
  expect has_notice(tab) and choices(tab)[0] == "Go on from maze 12"
}

test "the notice stays down even if OK is the first thing that's pressed" {
  save = each(second_is_damaged, cut_short, "")
  tab = open_save(save)
  before = choices(tab)
  tab.click("OK")
  tab.reload()
  expect not has_notice(tab) and choices(tab) == before and is_set_aside(tab, save)
}

test "there's no notice on a first visit, or for a maze that can't be replayed" {
  tab = open_page()
  expect not has_notice(tab) and tab.stored_keys(:local).is_empty()
  tab.store(:local, "logbook", sound_save)
  tab.reload()
  expect not has_notice(tab)
  tab.click("See your last report")
  expect tab.is_visible("This maze can't be shown")
}

test "OK in one tab takes the notice down in another, and doesn't end its round" {
  set_time_limit(120s)
  first = open_save(second_is_damaged)
  second = open_page()
  second.click("Go on from maze 11")
  wait_for_mist(second)
  first.click("OK")
  answer(second, "North")
  second.click("Home")
  for tab in [first, second] {
    expect not has_notice(tab) and choices(tab)[0] == "Go on from maze 12"
  }
}

test "a tab that hasn't heard of the damage keeps the sound games when it saves, and says so" {
  tab = open_save(save_of([first_game], unfinished_game))
  tab.click("Go on from maze 11")
  wait_for_mist(tab)
  tab.store(:local, "logbook", second_is_damaged, is_heard: false)
  tab.press("up")
  expect has_notice(tab) and choices(tab)[0] == "Go on from maze 12"
  expect stored_logbook(tab).finished.map(game => json.encode(game))
    == [numbered(first_game, 1), numbered(third_game, 3)]
  expect is_set_aside(tab, second_is_damaged)
}

test "while there's no room to set the damaged text aside, it stays, and the game goes on" {
  set_time_limit(120s)
  tab = open_save(second_is_damaged)
  tab.set_storage_full(true)
  tab.click("Go on from maze 11")
  for _ in 0..2 {
    answer(tab, "North")
    tab.click("Next maze")
  }

  expect heading(tab) == "Maze 13 of 32" and tab.stored(:local, "logbook") == second_is_damaged
  expect is_warning(tab)
  tab.set_storage_full(false)
  answer(tab, "North")
  expect not is_warning(tab)
  tab.reload()
  expect has_notice(tab) and choices(tab)[0] == "Go on from maze 14"
  expect is_set_aside(tab, second_is_damaged)
}

fn is_set_aside(tab: BrowserTab, text: Str) -> Bool {
  tab.stored_keys(:local).any(key => key != "logbook" and tab.stored(:local, key) == text)
}

// The text of a game, which is damaged one time in three, and whether it's still sound.
fn by_lot(game: Game, edit rng: random.Rng) -> (Text, Bool) {
  if rng.below(3) > 0 { return (json.encode(game), true) }
  (damaged(game, Damage.all[rng.below(Damage.all.size)]), false)
}

test "whichever games are damaged, the others are kept, the page says so and the text is set aside" {
  set_time_limit(300s)
  var rng = random.new(each(1, 2, 3))
  tab = open_page()
  var damaged_saves = List<Text>()
  for _ in 0..12 {
    var texts = List<Text>(), sound = List<Game>()
    for seed in 0..rng.below(11) {
      game = game_with(u32(seed), right: 20, wrong: 12)
      (text, is_sound) = by_lot(game, edit rng)
      texts.push(text)
      if is_sound { sound.push(game.numbered(texts.size)) }
    }

    answered = 2 + rng.below(30)
    (unfinished, can_go_on) = by_lot(game_with(11, right: answered, wrong: 0), edit rng)
    save = save_of(texts, unfinished)
    is_damaged = sound.size < texts.size or not can_go_on
    if is_damaged { damaged_saves.push(save) }

    // The page may be open when the damage is done.
    tab.store(:local, "logbook", save)
    if rng.chance(0.5) { tab.reload() }
    expect choices(tab)[0] == if can_go_on { "Go on from maze {answered + 1}" } else { "Start" }
    expect has_notice(tab) == is_damaged

    tab.click(if can_go_on { "Start over" } else { "Start" })
    if can_go_on { tab.click("New game") }
    expect not has_notice(tab)
    expect stored_logbook(tab).finished == sound
    tab.reload()
    expect has_notice(tab) == is_damaged
  }

  for save in damaged_saves { expect is_set_aside(tab, save) }
}

fn keys_with_answers(tab: BrowserTab) -> List<Text> {
  tab.stored_keys(:local).filter(key => tab.stored(:local, key)?.contains(`"gate"`) == true)
}

test "forgetting a player removes their saves that were set aside, and leaves the sound off" {
  set_time_limit(120s)
  tab = open_save(save_of([first_game, with_first(second_game, "look", "7")]))
  tab.store(:local, "logbook.unread", second_is_damaged)  // Earlier versions set this aside.
  tab.click("Sound")
  tab.click("Start")
  tab.click("Home")
  expect has_notice(tab) and keys_with_answers(tab).size == 3
  before = all_stored(tab)

  tab.click("See your last report")
  tab.click("Forget my games")
  tab.click("Cancel")
  expect all_stored(tab) == before
  tab.click("Forget my games")
  tab.click("Forget them")
  expect keys_with_answers(tab) == []
  for _ in 0..2 {
    expect not has_notice(tab) and choices(tab) == ["Start"]
    expect tab.attribute("Sound", "aria-pressed") == "false"
    tab.reload()
  }
}

test "whatever has been saved, set aside or refused, no answer outlasts Forget them" {
  set_time_limit(300s)
  with_later_field = sound_save.replace(`"look"`, `"wait":9,"look"`)
  saves: List<Text> = [sound_save, second_is_damaged, cut_short, with_later_field]
  var rng = random.new(each(1, 2))
  tab = open_page()
  tab.store(:local, "logbooks of another page", "theirs")
  for _ in 0..6 {
    // Each of these is replaced by a save, which may keep a copy.
    for _ in 0..rng.below(4) {
      tab.store(:local, "logbook", saves[rng.below(saves.size)])
      tab.click(css(".actions .primary"))
      answer(tab, "North")
      tab.click("Home")
    }

    // The last may be damaged still, or may come while the question is open.
    tab.store(:local, "logbook", saves[rng.below(2)])
    tab.click("See your last report")
    tab.click("Forget my games")
    if rng.chance(0.5) {
      tab.store(:local, "logbook", saves[rng.below(saves.size)], is_heard: rng.chance(0.5))
    }

    tab.set_storage_full(rng.chance(0.5))
    tab.click("Forget them")
    expect keys_with_answers(tab) == []
    expect not has_notice(tab) and choices(tab) == ["Start"]

    // Nor does a later save bring any back.
    tab.set_storage_full(false)
    tab.click("Start")
    expect keys_with_answers(tab) == []
    [key, maze_key] = tab.stored_keys(:local).filter(key => key.starts_with("player.")).sorted()
      else panic("It isn't just the new Player 1 that's saved.")
    expect stored_logbook(tab, owner(key) else panic("That key is nobody's.")).finished == []
    expect maze_key == "{key}.maze"

    // The next pass is with a save from before there were players again.
    for saved in [key, maze_key] { tab.store(:local, saved, none) }
  }

  expect tab.stored(:local, "logbooks of another page") == "theirs"
}

fn games_in(tab: BrowserTab) -> List<Text> {
  tab.click("See your last report")
  names = game_names(tab)
  tab.click("Home")
  names
}

test "damage to a game brings the notice to just its own player" {
  set_time_limit(120s)
  tab = open_players([
    save_with(three_games(1), ten_answers),
    with_short_look(save_with(three_games(20)), game: 2),
  ])
  expect games_in(tab) == ["Game 3", "Game 2", "Game 1"] and tab.count(css(".notice")) == 0
  tab.click("Go on from maze 11")
  answer(tab, "North")
  tab.reload()
  expect tab.count(css(".notice")) == 0
  switch_to(tab, "Ben")
  expect games_in(tab) == ["Game 3", "Game 1"] and tab.count(css(".notice")) == 1
}

test "a player whose name can't be read keeps their games, with no notice" {
  set_time_limit(120s)
  tab = open_players([save_with(three_games(1)), save_with(three_games(20))])
  tab.store(:local, name_key(ben), each(some(`{"name":7}`), some(`{"na`), none))
  switch_to(tab, "Player 1")
  expect games_in(tab) == ["Game 3", "Game 2", "Game 1"] and tab.count(css(".notice")) == 0
}

test "a player whose name can't be read stays Player 2 when Player 1 comes free" {
  tab = open_players([save_with([]), save_with([])])
  for id in [ann, ben] { tab.store(:local, name_key(id), "") }
  if each(true, false) {
    forget_player(tab, "Player 1")
  } else {
    rename_player(tab, "Player 1", "Ann")
  }

  tab.reload()
  expect player_names(tab).last() == "Player 2"
}

test "a save that's cut short costs no name, and no other player's games" {
  tab = open_players([save_with(three_games(1)), save_with(three_games(20)).first_bytes(5000)])
  expect games_in(tab).size == 3
  switch_to(tab, "Ben")
  expect choices(tab) == ["Start"] and tab.count(css(".notice")) == 1
}

test "a logbook that can't be read is set aside" {
  tab = open_save(`{"finished": [{"plan": [], "trials": []}]}`)
  expect tab.is_visible("Start") and tab.count(css(".actions button")) == 1
}
