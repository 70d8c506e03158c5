// What's on the field, and the moves that change it.
import ./rules/estimate { next_look }
import ./rules/field { Side }
import ./rules/game { Game }
import ./rules/layout { Rank }
import ./rules/maze { Order }
import ./rules/recipe { Recipe }
import ./rules/round { Round }

pub type Screen = welcome | playing | report

pub var screen = Screen.welcome
pub var round = sample()
pub var game = Game(new_seed())

pub live verdict = @round.verdict()
pub live can_go_on = @screen == :playing and (@verdict is not none or @round.stage == :spoiled)

fn new_seed() -> u32 { u32(Random.below(1 << 32)) }

// A maze to look at for as long as you like.
fn sample() -> Round {
  recipe = Recipe { is_long: true, is_twisty: true, is_forked: true }
  Round(Order { recipe, rank: Rank.all[Random.below(4)] }, new_seed(), none)
}

pub fn advance(gap: u32) { @round.advance(gap) }

pub fn start() {
  @game = Game(new_seed())
  deal()
}

pub fn open(gate: Side) {
  if @round.open(gate) is some(trial) { @game.record(trial) }
}

pub fn go_on() {
  if @can_go_on { deal() }
}

// The seed is new each time, so a round that's dealt again never has a maze that's been seen.
fn deal() {
  if @game.next_order() is some(order) {
    @round = Round(order, new_seed(), next_look(@game.trials, order.recipe))
    @screen = :playing
  } else {
    @screen = :report
  }
}
