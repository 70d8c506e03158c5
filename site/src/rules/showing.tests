import ../helpers/made_up {
  game_starting_with, game_with, guessed_game, made_up_answer, quick_game, slow_game,
}
import ./logbook { Logbook }

// Every third answer has lost its fingerprint, as if it came from an early version.
fn patchy_game() -> Game {
  var game = Game(1)
  while game.next_order() is some(order) {
    seed = u32(game.trials.size)
    trial = Trial(grow(order, seed), seed, 1000, Side.all[game.trials.size % 4])
    game.record(if seed % 3 == 0 { Trial { ..trial, fingerprint: none } } else { trial })
  }

  game
}

fn misted_showing() -> Showing {
  var showing = Showing.next_round(Game(1), 7, player: 0, finished: [])
  while showing.round.stage != :misted { showing.advance(100) }
  showing
}

test "a gate that's opened under the mist is an answer, and the next one isn't" {
  var showing = misted_showing()
  expect showing.open(:east)?.gate == :east and showing.open(:west) is none
}

test "each replay is its own round's maze, whichever was shown before it" {
  game = patchy_game()
  var showing = Showing.welcome(:nearest, 99)
  showing.show_report(game)
  for index in [4, 3, 5, 0, 31, 30, 1] {
    showing.replay(index)
    expect showing.replayed == index and showing.is_replay_missing == (index % 3 == 0)
    if index % 3 != 0 {
      expect showing.round.maze == grow(game.trials[index].order, u32(index))
    }
  }

  for index in [-1, 32] { showing.replay(index) }
  expect showing.replayed == 1
}

test "a maze that's left behind a missing replay can't be answered" {
  var logbook = Logbook(), showing = misted_showing()
  logbook.start(1)
  while logbook.unfinished?.next_order() is some(order) {
    logbook.record(made_up_answer(order, 900, true))
  }

  showing.show_report(logbook.finished[0])
  expect showing.is_replay_missing and showing.round.stage == :misted
  expect showing.open(:north) is none
}

// The first look of a game, if its maze is of the easiest kind and if it's of the hardest.
fn first_looks(finished: [Game]) -> List<Int?> {
  [false, true].map(
    is_hard => Showing.next_round(
      game_starting_with(is_hard),
      7,
      player: 0,
      finished: finished,
    ).round.look
  )
}

test "the looks carry on from the latest game, and older ones never count" {
  older: List<Game> = each([], [slow_game], [guessed_game], [quick_game, slow_game])
  expect first_looks(older + [quick_game]) == [697, 1091]
}

test "the looks start afresh with no games, or after one that earned no speed" {
  expect first_looks([]) == [1777, 3455]
  expect first_looks([quick_game, guessed_game]) == [1777, 3455]
  expect first_looks([game_with(1, right: 13, wrong: 19)]) != [1777, 3455]
}

test "later looks count this game's answers together with those that were carried over" {
  game = game_with(1, right: 2, wrong: 8)
  round = Showing.next_round(game, 7, player: 0, finished: [slow_game, quick_game]).round
  recipe = round.maze.order.recipe
  expect round.look == next_look(quick_game.trials + game.trials, recipe)
  expect round.look != next_look(quick_game.trials, recipe)
  expect round.look != next_look(game.trials, recipe)
}
