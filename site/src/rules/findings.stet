// The figures that go in the report.
import ./estimate { Estimate, estimate }
import ./game { Game, Look, Trial, streak }
import ./recipe { Traits }

pub data Findings {
  answered: Int,
  right: Int,
  best_streak: Int,
  shortest_right_look: Look?,
  estimate: Estimate?,
}

pub fn findings(games: [Game]) -> Findings {
  spec answers = games.flat_map(game => game.trials)
  claim result.answered == answers.size and result.right == answers.count(trial => trial.is_right())

  // The best run is the most that the player ever had in a row, after any answer of any one game.
  claim every game in games {
    every i in 0..game.trials.size { streak(game.trials[..i + 1]) <= result.best_streak }
  }

  claim result.best_streak == 0 or any game in games {
    any i in 0..game.trials.size { streak(game.trials[..i + 1]) == result.best_streak }
  }

  claim if result.shortest_right_look is some(look) {
    (any trial in answers { trial.is_right() and trial.look == look })
      and every trial in answers { not trial.is_right() or look <= trial.look }
  } else {
    result.right == 0
  }

  trials = games.flat_map(game => game.trials)
  right_looks = trials.filter(trial => trial.is_right()).map(trial => trial.look)
  Findings {
    answered: trials.size,
    right: right_looks.size,
    best_streak: games.map(game => longest_streak(game.trials)).max() else 0,
    shortest_right_look: right_looks.min(),
    estimate: if beats_guessing(right_looks.size, trials.size) { estimate(trials) } else { none },
  }
}

fn longest_streak(trials: [Trial]) -> Int {
  claim every i in 0..trials.size { streak(trials[..i + 1]) <= result }
  claim result == 0 or any i in 0..trials.size { streak(trials[..i + 1]) == result }

  List.filled_by(trials.size, i => streak(trials[..i + 1])).max() else 0
}

// Guesses say nothing about an eye. The score has to be two standard deviations above one in four.
fn beats_guessing(right: Int, answered: Int) -> Bool {
  F64(right) > F64(answered) / 4.0 + 2.0 * (F64(answered) * 3.0 / 16.0).sqrt()
}

expect not beats_guessing(12, 32) and beats_guessing(13, 32) and not beats_guessing(0, 0)

// The answers that the next game's looks start from. A bad day doesn't follow anyone.
pub fn carried_over(finished: [Game]) -> List<Trial> {
  claim if finished.last() is some(latest) and findings([latest]) returns found {
    result == if found.estimate is none { [] } else { latest.trials }
  }

  claim if finished.is_empty() { result.is_empty() }

  trials = finished.last()?.trials else return []
  if beats_guessing(trials.count(trial => trial.is_right()), trials.size) { trials } else { [] }
}

// The mean of the routes that were played, in whole paces, bends and forks.
pub fn average_route(trials: [Trial]) -> Traits {
  require not trials.is_empty()

  routes = trials.map(trial => trial.traits())
  half = routes.size / 2
  Traits {
    paces: (routes.sum(route => route.paces) + half) / routes.size,
    bends: (routes.sum(route => route.bends) + half) / routes.size,
    forks: (routes.sum(route => route.forks) + half) / routes.size,
  }
}

// This is over a whole route, so it includes the time lost to bends and forks.
pub fn paces_per_second(estimate: Estimate, route: Traits) -> F64 {
  F64(route.paces) * 1000.0 / estimate.eye().need(route)
}

// The speed in the headline of a game's own report, if it earned one.
pub fn speed(game: Game) -> F64? {
  paces_per_second(try findings([game]).estimate, average_route(game.trials))
}

// The position of the miss that had the longest look. If there were no misses, it's the longest
// look.
pub fn worst_miss(trials: [Trial]) -> Int {
  claim 0 <= result < trials.size
  claim every trial in trials {
    trial.is_right() or (not trials[result].is_right() and trial.look <= trials[result].look)
  }

  positions = List.filled_by(trials.size, i => i)
  positions.max_by(i => (not trials[i].is_right(), trials[i].look))
    else panic("There are no trials.")
}
