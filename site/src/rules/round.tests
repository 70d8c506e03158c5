import ./recipe { Recipe }

const order = Order {
  recipe: Recipe { is_long: false, is_twisty: true, is_forked: true },
  rank: :third,
}

// Runs frames of 10 ms.
fn Round.run(edit self, time: Int) {
  for _ in 0..time / 10 { @advance(10) }
}

fn misted_round() -> Round {
  var round = Round(order, 1, 1200)
  round.run(900 + 1200)
  round
}

test "a maze sprouts, stands for just its look, and waits under the mist" {
  var round = Round(order, 1, 1200)
  round.run(890)
  expect round.stage == :sprouting and round.open(:north) is none
  round.run(10 + 1190)
  expect round.stage == :standing and round.open(:north) is none
  round.run(10)
  expect round.stage == :misted
  round.advance(3_600_000)
  expect round.stage == :misted
}

test "the first gate that's opened is the answer" {
  var round = misted_round()
  trial = round.open(:west) else panic("It wasn't taken.")
  expect trial.gate == :west and trial.look == 1200
  expect round.open(:east) is none and round.stage == :flooding(:west)
  expect Round.replay(trial)?.maze.route == round.maze.route
}

test "a replay is the maze that was played, or there's none" (played: Order, seed: u32) {
  maze = grow(played, seed)
  trial = Trial(maze, seed, 1200, :west)
  expect Round.replay(trial)?.maze == maze

  // To a replay, another seed is just like another grower.
  expect Round.replay(Trial { ..trial, seed: seed +% 1 }) is none
  expect Round.replay(Trial { ..trial, fingerprint: none }) is none
}

test "the verdict waits for the water" {
  var round = misted_round()
  _ = round.open(round.maze.right_gate)
  round.run(1050)
  expect round.verdict() is none
  round.run(10)  // That makes 250 ms for the mist to clear, and 45 for each of 18 paces.
  expect round.verdict()?.is_right == true
}

test "an interrupted look spoils the round" {
  var round = Round(order, 1, 1200)
  round.run(1000)
  round.advance(501)
  expect round.stage == :spoiled and round.open(:north) is none
}

test "after an interruption before the look, the corn starts again" {
  var round = Round(order, 1, 1200)
  round.run(800)
  round.advance(5000)
  round.run(890)
  expect round.stage == :sprouting
}

test "a maze on show never mists over, and its gates can all be tried for nothing" {
  var round = Round(order, 1, none)
  round.run(20_000)
  expect round.stage == :standing
  for gate in Side.all {
    expect round.open(gate) is none and round.stage == :flooding(gate)
  }
}

fn left_and_resumed(round: Round) -> Round? { Round.resume(try round.as_waiting()) }

test "a round that's left under the mist gives the answer that it would have" (
  played: Order,
  seed: u32,
  look: Look,
  gate: Side,
) {
  var stayed = Round(played, seed, look)
  while stayed.stage != :misted { stayed.advance(400) }
  var resumed = left_and_resumed(stayed) else panic("It didn't wait.")
  answer = resumed.open(gate)
  expect answer is not none and answer == stayed.open(gate) and resumed == stayed
}

test "a round that's left before its maze has stood starts again from its first shoots" {
  var round = Round(order, 1, 1200)
  round.run(890)
  expect left_and_resumed(round) == Round(order, 1, 1200)
}

test "a round doesn't come back if it's left during its look, spoiled, answered or only on show" {
  var round = Round(order, 1, 1200), answered = misted_round()
  round.run(each(900, 900 + 1190))
  expect round.stage == :standing and left_and_resumed(round) is none
  round.interrupt()
  _ = answered.open(:north)
  for other in [round, answered, Round(order, 1, none)] { expect left_and_resumed(other) is none }
}

test "a waiting maze that can't be grown again doesn't come back" {
  left = misted_round().as_waiting() else panic("It didn't wait.")
  expect Round.resume(Waiting { ..left, seed: 2 }) is none
}
