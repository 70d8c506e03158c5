// The player's latest games, oldest first. This is what the page saves.
import json { Json }
import ./game { Game, Trial }

// People get quicker with practice, so old games would only blur the estimate.
pub const games_kept = 10

pub type Logbook { pub readonly finished: List<Game>, pub readonly unfinished: Game? }
  // Half a game isn't balanced, so it never gets into a report.
  claim every game in @finished { game.is_over() }
  claim @finished.size <= games_kept
  claim if @unfinished is some(game) { not game.is_over() }

pub Logbook is Json

pub fn Logbook.new() -> Logbook { Logbook { finished: [], unfinished: none } }

// This takes the place of any game that was left unfinished.
pub fn Logbook.start(edit self, seed: u32) {
  claim @finished == old @finished

  @unfinished = Game(seed)
}

pub fn Logbook.record(edit self, trial: Trial) {
  var game = @unfinished else return
  game.record(trial)
  if game.is_over() {
    if @finished.size == games_kept { _ = @finished.remove(0) }
    @finished.push(game)
    @unfinished = none
  } else {
    @unfinished = game
  }
}

// The answers in the game that's being played, or that has just ended.
pub fn Logbook.latest_trials(self) -> List<Trial> {
  @unfinished?.trials else (@finished.last()?.trials else [])
}
