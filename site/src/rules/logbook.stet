// One player's latest games, oldest first, and how play changes them. This is what the page saves.
import json { Json, RawJson }
import ./game { Game, Trial }

part numbering, reading

// People get quicker with practice, so old games would only blur the estimate.
pub const games_kept = 10

// `has_notice` is saved with the games, so the save that drops a damaged one also records that the
// player has to be told. `last_number` is saved so that a lost game's number isn't given again.
pub type Logbook {
  pub readonly finished: List<Game>,
  pub readonly unfinished: Game?,
  pub readonly has_notice: Bool = false,
  last_number: Size = 0,
}
  // Half a game isn't balanced, so it never gets into a report.
  claim every game in @finished { game.is_over() }
  claim @finished.size <= games_kept
  claim if @unfinished is some(game) { not game.is_over() }
  claim every method { keeps_finished_games(old @finished, @finished) }

  // Only starting a new game can drop the answers of an unfinished one.
  claim every method except [start, try_start] { @latest_trials().starts_with(old @at_stake()) }

  // The notice neither comes nor goes with play.
  claim every method except [dismiss_notice] { @has_notice == old @has_notice }

// A finished game never changes, and only the oldest of ten is ever dropped, for a newer one.
spec fn keeps_finished_games(was: [Game], now: [Game]) -> Bool {
  now.starts_with(was) or (was.size == 10 and now.size == 10 and now[..9] == was[1..])
}

pub Logbook is Json { is_saved = true }

pub fn Logbook.new() -> Logbook { Logbook { finished: [], unfinished: none } }

// The answers that starting a new game would lose.
pub fn Logbook.at_stake(self) -> List<Trial> { @unfinished?.trials else [] }

// This takes the place of any game that was left unfinished.
pub fn Logbook.start(edit self, seed: u32) {
  claim @finished == old @finished
  claim @unfinished is some(game) and game.trials.is_empty()

  @unfinished = Game(seed)
}

// Returns false, and starts nothing, unless the answers at stake are none or just those `given_up`.
pub fn Logbook.try_start(edit self, seed: u32, given_up: [Trial]) -> Bool {
  claim result
    == if old @unfinished is some(game) {
      game.trials.is_empty() or game.trials == given_up
    } else {
      true
    }

  claim if result {
    @unfinished is some(game) and game.trials.is_empty()
  } else {
    identical(self, old self)
  }

  if not @at_stake().is_empty() and @at_stake() != given_up { return false }
  @start(seed)
  true
}

// Adds the answer to the unfinished game, if it's for the round that's due.
pub fn Logbook.record(edit self, trial: Trial) {
  require trial.is_possible()
  claim if old @unfinished is some(game) and game.next_order() == trial.order {
    if game.trials.size < 31 {
      @unfinished?.trials == game.trials + [trial] and @finished == old @finished
    } else {
      @unfinished is none
        and @finished.size == min(old @finished.size + 1, 10)
        and @finished[@finished.size - 1].trials == game.trials + [trial]
        and (old @finished).ends_with(@finished[..@finished.size - 1])
    }
  } else {
    identical(self, old self)
  }

  // A game that's filed gets the next number.
  claim if old @unfinished is not none and @unfinished is none {
    @finished.last()?.number == old @next_number()
  }

  var game = @unfinished else return
  game.record(trial)
  if game.is_over() {
    @last_number = @next_number()
    if @finished.size == games_kept { _ = @finished.remove(0) }
    @finished.push(game.numbered(@last_number))
    @unfinished = none
  } else {
    @unfinished = game
  }
}

// The answers in the game that's being played, or that has just ended.
pub fn Logbook.latest_trials(self) -> List<Trial> {
  @unfinished?.trials else (@finished.last()?.trials else [])
}

pub fn Logbook.dismiss_notice(edit self) {
  claim identical(self, Logbook { ..old self, has_notice: false })

  @has_notice = false
}
