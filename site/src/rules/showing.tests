import ./logbook { Logbook }
import ./players { answer }

// Every third answer has lost its fingerprint, as if it came from an early version.
fn patchy_game() -> Game {
  var game = Game(1)
  while game.next_order() is some(order) {
    seed = u32(game.trials.size)
    trial = Trial(grow(order, seed), seed, 1000, Side.all[game.trials.size % 4])
    game.record(if seed % 3 == 0 { Trial { ..trial, fingerprint: none } } else { trial })
  }

  game
}

fn misted_showing() -> Showing {
  var showing = Showing.next_round(Game(1), 7)
  while showing.round.stage != :misted { showing.advance(100) }
  showing
}

test "a gate that's opened under the mist is an answer, and the next one isn't" {
  var showing = misted_showing()
  expect showing.open(:east)?.gate == :east and showing.open(:west) is none
}

test "each replay is its own round's maze, whichever was shown before it" {
  game = patchy_game()
  var showing = Showing.welcome(:nearest, 99)
  showing.show_report(game)
  for index in [4, 3, 5, 0, 31, 30, 1] {
    showing.replay(index)
    expect showing.replayed == index and showing.is_replay_missing == (index % 3 == 0)
    if index % 3 != 0 {
      expect showing.round.maze == grow(game.trials[index].order, u32(index))
    }
  }

  for index in [-1, 32] { showing.replay(index) }
  expect showing.replayed == 1
}

test "a maze that's left behind a missing replay can't be answered" {
  var logbook = Logbook(), showing = misted_showing()
  logbook.start(1)
  while logbook.unfinished?.next_order() is some(order) { logbook.record(answer(order, 900, true)) }
  showing.show_report(logbook.finished[0])
  expect showing.is_replay_missing and showing.round.stage == :misted
  expect showing.open(:north) is none
}
