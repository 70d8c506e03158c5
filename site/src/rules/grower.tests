import ../helpers/routes { heading_after_first_bend, headings }
import ./field { Field, all_cells }
import ./layout { Rank }
import ./recipe { Recipe, forks, measure }

// Every walk from the end of `so_far` to a dead end. This shares no code with the flood.
fn walks(field: Field, so_far: List<Cell>) -> List<List<Cell>> {
  here = so_far[so_far.size - 1]
  ways_on = here.neighbors().filter(cell => field.joins(here, cell) and not so_far.has(cell))
  if ways_on.is_empty() { return [so_far] }
  ways_on.flat_map(cell => walks(field, so_far + [cell]))
}

fn walks_from(maze: Maze, gate: Side) -> List<List<Cell>> {
  walks(maze.field, [maze.layout.entrance(gate)])
}

test "there's just one way to the scarecrow, and it's from the right gate" (
  order: Order,
  seed: u32,
) {
  maze = grow(order, seed)
  every_walk = Side.all.flat_map(gate => walks_from(maze, gate))
  expect every_walk.filter(walk => walk.has(maze.layout.scarecrow)) == [maze.route]
  expect maze.route[0] == maze.layout.entrance(maze.right_gate)
}

test "every gate has a trail with the route's paces, bends and forks" (order: Order, seed: u32) {
  maze = grow(order, seed)
  expect order.recipe.allows(maze.traits())
  for gate in Side.all {
    expect walks_from(maze, gate).any(walk => measure(maze.field, walk) == maze.traits())
  }
}

test "a route goes straight through its gate, so there's no bend there that isn't counted" (
  order: Order,
  seed: u32,
) {
  maze = grow(order, seed)
  expect headings(maze).last() == maze.right_gate
}

test "each dead end off the route is long enough to tempt" (order: Order, seed: u32) {
  maze = grow(order, seed)
  for start in forks(maze.field, maze.route) {
    expect walks(maze.field, maze.route + [start]).all(walk => walk.size - maze.route.size >= 3)
  }
}

test "the paths fill nearly all of the field" (order: Order, seed: u32) {
  maze = grow(order, seed)
  expect all_cells.count(cell => maze.field.exits(cell).is_empty()) <= 25
}

const hard = Order {
  recipe: Recipe { is_long: true, is_twisty: true, is_forked: true },
  rank: :nearest,
}

test "a seed always grows the same maze, and the next seed grows another" {
  expect grow(hard, 7).route == grow(hard, 7).route
  expect grow(hard, 7).route != grow(hard, 8).route
}

test "no side of the field is favored" (rank: Rank) {
  right_gates = List.filled_by(400, seed => grow(Order { ..hard, rank }, u32(seed)).right_gate)
  for side in Side.all { expect 70 <= right_gates.count(gate => gate == side) <= 130 }
}

// A thousand mazes of one of the eight kinds, with the four ranks of gate equally often.
fn mazes_of(kind: Int) -> List<Maze> {
  recipe = Recipe { is_long: kind % 2 == 1, is_twisty: kind / 2 % 2 == 1, is_forked: kind >= 4 }
  List.filled_by(1000, i => grow(Order { recipe, rank: Rank.all[i % 4] }, u32(1000 * kind + i)))
}

// All that someone has seen once they're round the first bend.
data Glimpse { leaves: Side, paces_to_bend: Int, then: Side }

fn glimpse(maze: Maze) -> Glimpse {
  (sides, then) = (headings(maze), heading_after_first_bend(maze))
  Glimpse { leaves: sides[0], paces_to_bend: sides.find(then) else panic("No bend."), then }
}

// How many they'd get right if they knew which of four answers most often goes with each glimpse.
// No rule that goes by the start can do better.
fn best_score(mazes: [Maze], answer: fn(Maze) -> Int) -> Int {
  var tallies = Map<Glimpse, [Int; 4]>()
  for maze in mazes {
    tallies.get_or_insert(glimpse(maze), [0; 4])[answer(maze)] += 1
  }

  tallies.values().sum(tally => tally.max() else 0)
}

test "the start of a route is no help in picking the gate" {
  set_time_limit(300s)
  mazes = mazes_of(each(0..8))
  expect best_score(mazes, maze => Int(maze.right_gate)) <= 350
  expect best_score(mazes, maze => Int(maze.order.rank)) <= 350

  // The extra bend is as common in each kind, so the bends don't follow the paces or the forks.
  fewest = mazes[0].order.recipe.traits(has_extra_bend: false).bends
  expect 450 <= mazes.count(maze => maze.traits().bends > fewest) <= 550

  // There are eight starts, and none of them rules out a gate.
  expect Set.of(mazes.map(maze => (glimpse(maze), maze.right_gate))).size == 8 * 4

  expect 200 <= mazes.count(maze => maze.right_gate == heading_after_first_bend(maze)) <= 300
  expect 200 <= mazes.count(maze => maze.right_gate == headings(maze)[0]) <= 300
  expect 200 <= mazes.count(maze => maze.right_gate == headings(maze)[0].opposite()) <= 300
}

fn straight_paces_from(maze: Maze, gate: Side) -> Int {
  var cell = maze.layout.entrance(gate), paces = 0
  while maze.field.joins(cell, cell.next(gate.opposite())) {
    cell = cell.next(gate.opposite())
    paces += 1
  }

  paces
}

// The route's first stretch from its gate tends to be a little longer than the others', most of all
// in long, plain mazes. That hint grows if the route is searched for in any other way than they
// are.
test "steering the route to its start doesn't make its gate stand out" {
  set_time_limit(120s)
  expect mazes_of(1).count(maze => {
    Side.all.max_by(gate => straight_paces_from(maze, gate)) == maze.right_gate
  }) <= 370
}
