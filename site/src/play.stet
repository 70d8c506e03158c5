// What's on the field, and the moves that change it.
import ./rules/field { Side }
import ./rules/layout { Rank }
import ./rules/maze { Order }
import ./rules/recipe { Recipe }
import ./rules/round { Round }

pub var round = sample()

fn new_seed() -> u32 { u32(Random.below(1 << 32)) }

// A maze to look at for as long as you like.
fn sample() -> Round {
  recipe = Recipe { is_long: true, is_twisty: true, is_forked: true }
  Round(Order { recipe, rank: Rank.all[Random.below(4)] }, new_seed(), none)
}

pub fn advance(gap: u32) { @round.advance(gap) }

pub fn open(gate: Side) { _ = @round.open(gate) }
