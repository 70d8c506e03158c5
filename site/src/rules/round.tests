import ./recipe { Recipe }

const order = Order {
  recipe: Recipe { is_long: false, is_twisty: true, is_forked: true },
  rank: :third,
}

// Runs frames of 10 ms.
fn Round.run(edit self, time: Int) {
  for _ in 0..time / 10 { @advance(10) }
}

fn misted_round() -> Round {
  var round = Round(order, 1, 1200)
  round.run(900 + 1200)
  round
}

test "a maze sprouts, stands for just its look, and waits under the mist" {
  var round = Round(order, 1, 1200)
  round.run(890)
  expect round.stage == :sprouting and round.open(:north) is none
  round.run(10 + 1190)
  expect round.stage == :standing and round.open(:north) is none
  round.run(10)
  expect round.stage == :misted
  round.advance(3_600_000)
  expect round.stage == :misted
}

test "the first gate that's opened is the answer" {
  var round = misted_round()
  trial = round.open(:west) else panic("It wasn't taken.")
  expect trial.gate == :west and trial.look == 1200
  expect round.open(:east) is none and round.stage == :flooding(:west)
  expect Round.replay(trial)?.maze.route == round.maze.route
}

test "a replay is the maze that was played, or there's none" (played: Order, seed: u32) {
  maze = grow(played, seed)
  trial = Trial(maze, seed, 1200, :west)
  expect Round.replay(trial)?.maze == maze

  // To a replay, another seed is just like another grower.
  expect Round.replay(Trial { ..trial, seed: seed +% 1 }) is none
  expect Round.replay(Trial { ..trial, fingerprint: none }) is none
}

test "the verdict waits for the water" {
  var round = misted_round()
  _ = round.open(round.maze.right_gate)
  round.run(1050)
  expect round.verdict() is none
  round.run(10)  // That makes 250 ms for the mist to clear, and 45 for each of 18 paces.
  expect round.verdict()?.is_right == true
}

test "an interrupted look spoils the round" {
  var round = Round(order, 1, 1200)
  round.run(1000)
  round.advance(501)
  expect round.stage == :spoiled and round.open(:north) is none
}

test "after an interruption before the look, the corn starts again" {
  var round = Round(order, 1, 1200)
  round.run(800)
  round.advance(5000)
  round.run(890)
  expect round.stage == :sprouting
}

test "a maze on show never mists over, and its gates can all be tried for nothing" {
  var round = Round(order, 1, none)
  round.run(20_000)
  expect round.stage == :standing
  for gate in Side.all {
    expect round.open(gate) is none and round.stage == :flooding(gate)
  }
}
