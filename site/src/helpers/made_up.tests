// Made-up answers, games and saves, and the eyes that play them.
import json
import random
import ../rules/estimate { next_look }
import ../rules/eye { Eye, chance_of_right }
import ../rules/game { Game, Look, Trial }
import ../rules/grower { grow }
import ../rules/layout { Rank }
import ../rules/logbook { Logbook }
import ../rules/maze { Order }
import ../rules/recipe { Recipe, Traits }
import ./damage { save_of }

// The route that a made-up answer is for. In each kind, two of the four have the extra bend, and
// which two varies, so that it doesn't go with any one rank or trait.
pub fn route_of(order: Order) -> Traits {
  recipe = order.recipe
  sum = Int(order.rank) + Int(recipe.is_long) + Int(recipe.is_twisty) + Int(recipe.is_forked)
  recipe.traits(has_extra_bend: sum % 2 == 1)
}

// An answer that's given without growing the maze.
pub fn made_up_answer(order: Order, look: Look, is_right: Bool) -> Trial {
  wrong = if order.rank == :nearest { Rank.second } else { Rank.nearest }
  picked = if is_right { order.rank } else { wrong }
  Trial { order, seed: 0, look, gate: :north, picked, counted: route_of(order) }
}

// A whole game, with the looks that the page would give, by someone who has this eye.
pub fn game_by(eye: Eye, seed: u32) -> Game {
  var game = Game(seed), rng = random.stream(seed, 1)
  while game.next_order() is some(order) {
    look = next_look(game.trials, order.recipe)
    chance = chance_of_right(F64(look), eye.need(route_of(order)))
    game.record(made_up_answer(order, look, rng.chance(chance)))
  }

  game
}

// Answers some rounds of the unfinished game. `outcome` gives each one's look, and whether it's
// right.
pub fn play_rounds(edit logbook: Logbook, count: Int, outcome: fn(Order) -> (Int, Bool)) {
  for _ in 0..count {
    order = logbook.unfinished?.next_order() else panic("No game is being played.")
    (look, is_right) = outcome(order)
    trial = made_up_answer(order, look, is_right)
    logbook.record(Trial { ..trial, fingerprint: grow(order, trial.seed).fingerprint() })
  }
}

// Nothing slows it much, and a fork costs it about what a bend does.
pub const middling_eye = Eye { bearings: 200.0, pace: 30.0, bend: 80.0, fork: 120.0 }

// Each of these eyes plays a game. It's given just the look that it needs, and misses one in four.
pub fn games_by(eyes: [Eye]) -> List<Game> {
  var book = Logbook()
  for seed, eye in eyes {
    book.start(u32(seed))
    play_rounds(edit book, 32, order => {
      (eye.need(route_of(order)).to_int_clamped(), order.rank != :third)
    })
  }

  book.finished
}

// A game with some right answers and then some wrong ones. The seed sets its looks too, so that
// one game's report can be told from another's.
pub fn game_with(seed: u32, right: Int, wrong: Int, can_be_replayed: Bool = false) -> Game {
  var game = Game(seed)
  for i in 0..right + wrong {
    order = game.next_order() else panic("That's too many answers.")
    var trial = made_up_answer(order, 1000 + 100 * seed + 10 * i, i < right)
    if can_be_replayed { trial.fingerprint = grow(order, trial.seed).fingerprint() }
    game.record(trial)
  }

  game
}

pub const ten_answers = game_with(seed: 4, right: 7, wrong: 3)

pub fn three_games(first_seed: Int, can_be_replayed: Bool = false) -> List<Game> {
  List.filled_by(3, i => {
    game_with(u32(first_seed + i), right: 20 + i, wrong: 12 - i, can_be_replayed: can_be_replayed)
  })
}

// A game from an early version, which saved no counts.
fn early_game(look: Look, is_right: fn(Int, Order) -> Bool) -> Game {
  var game = Game(u32(look))
  while game.next_order() is some(order) {
    game.record(Trial {
      ..made_up_answer(order, look, is_right(game.trials.size, order)),
      counted: none,
    })
  }

  game
}

// The first two miss just the farthest gates. The third is no better than guessing.
pub const slow_game = early_game(3000, (_, order) => order.rank != :farthest)
pub const quick_game = early_game(800, (_, order) => order.rank != :farthest)
pub const guessed_game = early_game(2000, (round, _) => round < 12)

// A new game whose first maze is long, twisty and forked, or else is none of those.
pub fn game_starting_with(is_hard: Bool) -> Game {
  recipe = Recipe { is_long: is_hard, is_twisty: is_hard, is_forked: is_hard }
  games = List.filled_by(100, seed => Game(u32(seed)))
  games.first_where(game => game.next_order()?.recipe == recipe) else panic("No seed gives that.")
}

pub fn save_with(finished: [Game], unfinished: Game? = none) -> Text {
  save_of(finished.map(game => json.encode(game)), unfinished.map(game => json.encode(game)))
}

pub const three_games_and_ten_answers =
  save_with([slow_game, guessed_game, quick_game], ten_answers)

// A logbook whose one game has this many answers, all of them right.
pub fn after_rounds(count: Int) -> Logbook {
  var book = Logbook()
  book.start(1)
  play_rounds(edit book, count, _ => (1500, true))
  book
}
