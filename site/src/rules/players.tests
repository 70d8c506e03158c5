// Made-up players, for the tests of the estimate and the report.
import random
import ./estimate { next_look }
import ./eye { Eye, chance_of_right }
import ./game { Game, Look, Trial }
import ./grower { grow }
import ./layout { Rank }
import ./logbook { Logbook }
import ./maze { Order }
import ./recipe { Traits }

// The route that a made-up player meets. In each kind, two of the four have the extra bend, and
// which two varies, so that it doesn't go with any one rank or trait.
pub fn route_of(order: Order) -> Traits {
  recipe = order.recipe
  sum = Int(order.rank) + Int(recipe.is_long) + Int(recipe.is_twisty) + Int(recipe.is_forked)
  recipe.traits(has_extra_bend: sum % 2 == 1)
}

// An answer that's given without growing the maze.
pub fn answer(order: Order, look: Look, is_right: Bool) -> Trial {
  wrong = if order.rank == :nearest { Rank.second } else { Rank.nearest }
  picked = if is_right { order.rank } else { wrong }
  Trial { order, seed: 0, look, gate: :north, picked, counted: route_of(order) }
}

// A whole game, with the looks that the page would give, by someone who has this eye.
pub fn game_by(player: Eye, seed: u32) -> Game {
  var game = Game(seed), rng = random.stream(seed, 1)
  while game.next_order() is some(order) {
    look = next_look(game.trials, order.recipe)
    chance = chance_of_right(F64(look), player.need(route_of(order)))
    game.record(answer(order, look, rng.chance(chance)))
  }

  game
}

// Answers some rounds of the unfinished game. `outcome` gives each one's look, and whether it's
// right.
pub fn play_rounds(edit logbook: Logbook, count: Int, outcome: fn(Order) -> (Int, Bool)) {
  for _ in 0..count {
    order = logbook.unfinished?.next_order() else panic("No game is being played.")
    (look, is_right) = outcome(order)
    trial = answer(order, look, is_right)
    logbook.record(Trial { ..trial, fingerprint: grow(order, trial.seed).fingerprint() })
  }
}

// A game with some right answers and then some wrong ones. The seed sets its looks too, so that
// one game's report can be told from another's.
pub fn game_with(seed: u32, right: Int, wrong: Int, can_be_replayed: Bool = false) -> Game {
  var game = Game(seed)
  for i in 0..right + wrong {
    order = game.next_order() else panic("That's too many answers.")
    var trial = answer(order, 1000 + 100 * seed + 10 * i, i < right)
    if can_be_replayed { trial.fingerprint = grow(order, trial.seed).fingerprint() }
    game.record(trial)
  }

  game
}
