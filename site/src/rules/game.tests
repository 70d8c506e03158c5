import ../helpers/routes { heading_after_first_bend }
import ./findings { findings }
import ./grower { grow }

// Plays a whole game, by a rule that gives the gate to pick in each maze.
fn play(seed: u32, pick: fn(Maze) -> Side) -> Game {
  var game = Game(seed)
  while game.next_order() is some(order) {
    maze_seed = seed +% u32(game.trials.size)
    maze = grow(order, maze_seed)
    game.record(Trial(maze, maze_seed, 1000, pick(maze)))
  }

  game
}

// This measures for itself, so that it doesn't share a mistake with `Layout.rank`.
fn nearest_gate(maze: Maze) -> Side {
  scarecrow = maze.layout.scarecrow
  Side.all.min_by(gate => {
    door = maze.layout.entrance(gate).next(gate)
    (door.column - scarecrow.column).pow(2) + (door.row - scarecrow.row).pow(2)
  }) else panic("There are no gates.")
}

test "someone who always picks the nearest gate gets just one in four" {
  game = play(u32(each(0..10)), maze => nearest_gate(maze))
  expect game.trials.count(trial => trial.is_right()) == 8
}

test "someone who only goes round the first bend scores as a guesser does, and isn't timed" {
  set_time_limit(300s)
  games = List.filled_by(100, i => play(u32(32 * i), maze => heading_after_first_bend(maze)))
  reports = games.map(game => findings([game]))
  expect 600 <= reports.sum(report => report.right) <= 1000
  expect reports.count(report => report.estimate is none) >= 80
}

test "someone who always finds the scarecrow gets them all" {
  game = play(1, maze => maze.right_gate)
  expect game.is_over() and game.trials.count(trial => trial.is_right()) == 32
}

test "two games have their rounds in different orders" { expect Game(1).plan != Game(2).plan }

test "a round that's answered twice counts once" {
  var game = Game(1)
  maze = grow(game.plan[0], 5)
  game.record(Trial(maze, 5, 1000, :north))
  game.record(Trial(maze, 5, 1000, :south))
  expect game.trials.map(trial => trial.gate) == [:north]
}

test "a saved game reads back, unless its plan has been unbalanced" {
  game = play(1, _ => Side.north)
  expect json.try_decode<Game>(json.encode(game)) == game
  expect json.try_decode<Game>(json.encode(game).replace("farthest", "nearest")) is none
}
