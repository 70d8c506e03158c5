// How much of a hint a part of a maze gives. README.md quotes these figures, so change it with
// them. Each is out of 2,000 mazes, so luck moves it by a point or two if the grower is changed.
import ../helpers/routes { headings }
import ./field { Cell, Side }
import ./grower { grow }
import ./layout { Rank }
import ./maze { Maze, Order }
import ./recipe { Recipe }

// What someone has seen that bears on one gate. Gates that have the same clue look alike to them.
type Clue = List<Int>

data Tally { gates: Int = 0, right: Int = 0 }

// The percentage of the mazes that a guesser gets right. In each, it picks the gate whose clue was
// most often the right one's in all the other mazes.
fn score(mazes: [Maze], clue_for: fn(Maze, Side) -> Clue) -> Int {
  clues = mazes.map(maze => Side.all.map(gate => clue_for(maze, gate)))
  var tallies = Map<Clue, Tally>(), right = 0
  for i, maze in mazes { count_in(edit tallies, clues[i], maze.right_gate, 1) }
  for i, maze in mazes {
    count_in(edit tallies, clues[i], maze.right_gate, -1)
    guess = Side.all.max_by(gate => promise(tallies[clues[i][Int(gate)]]))
    right += Int(guess == maze.right_gate)
    count_in(edit tallies, clues[i], maze.right_gate, 1)
  }

  (100 * right + mazes.size / 2) / mazes.size
}

fn count_in(edit tallies: Map<Clue, Tally>, clues: [Clue], right_gate: Side, times: Int) {
  for gate in Side.all {
    edit tally = tallies.get_or_insert(clues[Int(gate)], Tally {})
    tally.gates += times
    if gate == right_gate { tally.right += times }
  }
}

// A clue that has seldom been seen is taken to be right about one time in four.
fn promise(tally: Tally) -> Int { 1_000_000 * (tally.right + 2) / (tally.gates + 8) }

// After following the route round some bends: the gate's side, the fewest paces in which the route
// could now end there, and the way that each stretch went. Sides are counted from the start's, so
// that what's learned from one start carries over to the other seven.
fn clue_from_route(maze: Maze, gate: Side, bends: Int) -> Clue {
  sides = headings(maze)
  sense = if sides[1] == sides[0].turned(is_left: false) { 1 } else { -1 }
  var stretches: List<Side> = [sides[0]], paces = 0
  while stretches.size <= bends {
    if sides[paces] != stretches.last() { stretches.push(sides[paces]) }
    paces += 1
  }

  tip = maze.route[maze.route.size - 1 - paces]
  ([gate] + stretches).map(side => (sense * (Int(side) - Int(sides[0]))).floor_mod(4))
    + [paces + tip.paces_to(maze.layout.entrance(gate))]
}

// The shape of all the paths that lead on from a cell, for a few paces.
fn shape(maze: Maze, cell: Cell, heading: Side, paces: Int) -> Clue {
  if paces == 0 { return [] }
  [heading.turned(is_left: true), heading, heading.turned(is_left: false)].flat_map(side => {
    if not maze.field.joins(cell, cell.next(side)) { return [0] }
    [1] + shape(maze, cell.next(side), side, paces - 1)
  })
}

// The scores after the route's first, second and third bends, and after five paces in from the
// gates.
fn scores(recipe: Recipe) -> (Int, Int, Int, Int) {
  kind = Int(recipe.is_long) + 2 * Int(recipe.is_twisty) + 4 * Int(recipe.is_forked)
  mazes = List.filled_by(2000, i => {
    grow(Order { recipe, rank: Rank.all[i % 4] }, u32(10_000 * (kind + 1) + i))
  })

  (
    score(mazes, (maze, gate) => clue_from_route(maze, gate, 1)),
    score(mazes, (maze, gate) => clue_from_route(maze, gate, 2)),
    score(mazes, (maze, gate) => clue_from_route(maze, gate, 3)),
    score(mazes, (maze, gate) => shape(maze, maze.layout.entrance(gate), gate.opposite(), 5)),
  )
}

// The lower limits show that the guesser does find a hint where there is one.
test "long routes give the hints that README.md says, and their start gives none" {
  set_time_limit(600s)
  (first, second, third, from_gates) =
    scores(Recipe { is_long: true, is_twisty: each(false, true), is_forked: each(false, true) })
  expect first <= 28 and 30 <= second <= 37 and 40 <= third <= 50 and from_gates <= 36
}

test "short routes give the hints that README.md says, and their start gives none" {
  set_time_limit(600s)
  (first, second, third, from_gates) =
    scores(Recipe { is_long: false, is_twisty: each(false, true), is_forked: each(false, true) })
  expect first <= 28 and 43 <= second <= 50 and 55 <= third <= 68 and from_gates <= 36
}
