import ../helpers/damage { save_of, with_short_look }
import ../helpers/made_up { game_with, made_up_answer, play_rounds }
import ./findings { average_route }

// Finishes some games, and reads the logbook back after each.
fn after_games(take logbook: Logbook, count: Int) -> Logbook {
  for _ in 0..count {
    logbook.start(1)
    play_rounds(edit logbook, 32, _ => (1000, true))
    logbook = Logbook.read(json.encode(logbook)) else panic("It can't be read back.")
  }

  logbook
}

test "games that were saved without numbers go by their places, and keep those numbers" {
  games = List.filled_by(10, i => game_with(u32(i), right: 32, wrong: 0))
  logbook = Logbook.read(save_of(games.map(game => json.encode(game)))) else panic("It's sound.")
  expect logbook.finished == List.filled_by(10, i => games[i].numbered(i + 1))
  expect after_games(logbook, 2).finished[..8] == logbook.finished[2..]
  expect numbers(after_games(logbook, 2))[8..] == [11, 12]
}

test "a damaged game's number is left empty, even if it was the latest" {
  game = json.encode(game_with(1, right: 32, wrong: 0))
  save = each(save_of([game, game, game]), json.encode(after_games(Logbook(), 3)))
  lost = each(1, 2, 3)
  logbook = Logbook.salvage(with_short_look(save, game: lost))
  expect numbers(after_games(logbook, 1)) == [1, 2, 3, 4].filter(number => number != lost)
}

test "a lost game's number isn't given again, even when damage comes twice" {
  once = Logbook.salvage(with_short_look(json.encode(after_games(Logbook(), 3)), game: 3))
  twice = Logbook.salvage(with_short_look(json.encode(once), game: 2))
  expect numbers(after_games(twice, 1)) == [1, 4]
}

test "a number that can't be read costs its game, and a last number that can't costs none" {
  save = json.encode(after_games(Logbook(), 3))
  expect numbers(Logbook.salvage(save.replace(`"number":2`, `"number":-2`))) == [1, 3]
  logbook = Logbook.salvage(save.replace(`"last_number":3`, `"last_number":"x"`))
  expect numbers(after_games(logbook, 1)) == [1, 2, 3, 4]
}

// Changes the first number that has this name.
fn with_number(save: Str, name: Str, number: Int) -> Text {
  (before, some(after)) = save.cut_text("\"{name}\":") else panic("There's no such field.")
  "{before}\"{name}\":{number}{after[after.bytes.skip(0, digits)..]}"
}

const digits = ascii_set("0123456789")

// A limit or an overflow is likely to be at one of these.
fn round_numbers() -> List<Int> {
  powers =
    [8, 16, 31, 32, 53, 56, 62].map(n => Int(2).pow(n)) + List.filled_by(19, n => Int(10).pow(n))
  powers.flat_map(power => [power - 1, power, -power]) + [Int.max_value(), Int.min_value()]
}

test "whatever number a save has, it opens, and the games that are finished next are kept" {
  set_time_limit(120s)
  name = each("number", "last_number", "seed", "look", "paces", "bends", "forks", "fingerprint")

  // The second game has no number, and the third may be damaged.
  sound = json.encode(after_games(Logbook(), 3)).replace(`,"number":2`, "")
  save = each(sound, with_short_look(sound, game: 3))
  for number in round_numbers() {
    var logbook = Logbook.open(with_number(save, name, number))
    for seed in 0..2 {
      earlier = logbook.finished.map(game => game.trials)
      logbook.start(u32(seed))
      while logbook.unfinished?.next_order() is some(order) {
        logbook.record(made_up_answer(order, 900, true))
      }

      answers = logbook.latest_trials()
      logbook = Logbook.open(json.encode(logbook))
      expect logbook.finished.map(game => game.trials) == earlier + [answers]
      expect numbers(logbook).last() == numbers(logbook).max()
    }

    expect 18 <= average_route(logbook.finished.flat_map(game => game.trials)).paces <= 28
  }
}
