// What the page is showing: which screen, and which maze is on the field beside it. These are kept
// together so that no handler can change one and forget the other.
import ./estimate { next_look }
import ./field { Side }
import ./findings { carried_over, worst_miss }
import ./game { Game, Trial }
import ./grower { grow }
import ./layout { Rank }
import ./maze { Order }
import ./recipe { Recipe }
import ./roster { Id }
import ./round { Round }
import ./waiting { Waiting }

pub type Screen = welcome | playing | report

// In the report, the figures and the bars are for `game`, and the caption is for its answer at
// `replayed`. If that maze can't be grown again, `round` still has some other, which mustn't show.
pub type Showing {
  pub readonly screen: Screen,
  pub readonly round: Round,
  pub readonly dealt_to: Id? = none,
  pub readonly game: Game? = none,
  pub readonly replayed: Int = 0,
  pub readonly is_replay_missing: Bool = false,
}
  // A game's maze is never left on show, and no other maze has a look or can be answered.
  claim @is_replay_missing or (@round.look is not none) == (@screen == :playing)
  claim if @screen == :report { 0 <= @replayed < @answers().size } else { not @is_replay_missing }

  // A maze that can be answered is one player's, and never becomes another's.
  claim if @screen == :playing { @dealt_to is not none }
  claim every method { @dealt_to == old @dealt_to }

  // The maze beside a caption is that round's, and it's only missing if it has to be.
  claim if @screen == :report {
    if @is_replay_missing {
      is_lost(@answers()[@replayed])
    } else {
      @round.is_replay_of(@answers()[@replayed])
    }
  }

spec fn is_lost(trial: Trial) -> Bool {
  grow(trial.order, trial.seed).fingerprint() != trial.fingerprint
}

pub fn Showing.answers(self) -> List<Trial> { @game?.trials else [] }

// The first screen, with a maze to look at for as long as you like.
pub fn Showing.welcome(rank: Rank, seed: u32) -> Showing {
  claim result.screen == :welcome

  recipe = Recipe { is_long: true, is_twisty: true, is_forked: true }
  Showing { screen: :welcome, round: Round(Order { recipe, rank }, seed, none) }
}

// The round that's due in an unfinished game, whose player has `finished` those others.
pub fn Showing.next_round(game: Game, seed: u32, player: Id, finished: [Game]) -> Showing {
  claim result.screen == :playing and result.round.stage == :sprouting and result.dealt_to == player
  claim result.round.maze.order == game.next_order() and result.round.seed == seed
  claim any next_look(trials, recipe) returned look {
    trials == carried_over(finished) + game.trials
      and recipe == result.round.maze.order.recipe
      and result.round.look == look
  }

  order = game.next_order() else panic("An unfinished game has no rounds left.")
  look = next_look(carried_over(finished) + game.trials, order.recipe)
  Showing { screen: :playing, round: Round(order, seed, look), dealt_to: player }
}

// The round that this player left, if it can be picked up.
pub fn Showing.resume(left: Waiting, player: Id) -> Showing? {
  claim identical(result?.round, Round.resume(left))
  claim if result is some(showing) { showing.screen == :playing and showing.dealt_to == player }

  Showing { screen: :playing, round: try Round.resume(left), dealt_to: player }
}

// The report opens on the game's worst miss.
pub fn Showing.show_report(edit self, game: Game) {
  proved require game.is_over()
  claim @screen == :report and @game == game
  claim @replayed == worst_miss(game.trials)

  @screen = :report
  @game = game
  @replayed = worst_miss(game.trials)
  @is_replay_missing = not put_on_field(edit @round, game.trials[@replayed])
}

pub fn Showing.replay(edit self, index: Int) {
  claim @screen == old @screen and @game == old @game
  claim if @screen == :report and 0 <= index < @answers().size {
    @replayed == index and (@is_replay_missing or @round.stage == :flooding(@answers()[index].gate))
  } else {
    identical(self, old self)
  }

  if @screen != :report or not (0 <= index < @answers().size) { return }
  trial = @answers()[index]
  @replayed = index
  @is_replay_missing = not put_on_field(edit @round, trial)
}

// Returns false, and leaves the round as it was, if that answer's maze can't be grown again.
fn put_on_field(edit round: Round, trial: Trial) -> Bool {
  round = Round.replay(trial) else return false
  true
}

pub fn Showing.advance(edit self, gap: u32) {
  claim identical(self, Showing { ..old self, round: @round })

  // The look is charged for all of the time that passes, and for no more.
  claim if old @round.stage == :standing and @round.look is some(look) and gap <= 500 {
    if old @round.time_in_stage + gap < look {
      @round.stage == :standing and @round.time_in_stage == old @round.time_in_stage + gap
    } else {
      @round.stage == :misted
    }
  }

  @round.advance(gap)
}

pub fn Showing.interrupt(edit self) {
  claim identical(self, Showing { ..old self, round: @round })
  claim if @screen == :playing and old @round.stage == :standing { @round.stage == :spoiled }

  @round.interrupt()
}

pub fn Showing.can_open_gate(self) -> Bool { not @is_replay_missing and @round.can_open_gate() }

// Lets the water in, and returns the answer if it's one that counts.
pub fn Showing.open(edit self, gate: Side) -> Trial? {
  claim (result is not none) == (@screen == :playing and old @round.stage == :misted)
  claim if result is some(trial) {
    @round.stage == :flooding(gate)
      and trial.gate == gate
      and trial.order == @round.maze.order
      and trial.seed == @round.seed
      and trial.look == @round.look
      and trial.picked == @round.maze.layout.rank(gate)
      and trial.traits() == @round.maze.traits()
      and trial.fingerprint == @round.maze.fingerprint()
      and trial.is_right() == (gate == @round.maze.right_gate)
  }

  claim identical(self, Showing { ..old self, round: @round })

  if not @can_open_gate() { return none }
  @round.open(gate)
}
