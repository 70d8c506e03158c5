// How a route starts, and which gate it ends at. These are drawn separately before anything is
// grown, and never drawn again, so that a pair that's hard to grow comes up as often as any other.
import random
import ./field { Cell, Side }
import ./maze { Maze }
import ./recipe { Recipe, Traits }

// The route leaves the scarecrow by one side, and bends after one pace. If the first stretch could
// be longer, a long one would point toward the gate.
pub data Lot { leaves: Side, then: Side, gate: Side }

// This doesn't know the kind of maze or the rank of gate, so the start says nothing about those.
pub fn draw(seed: u32) -> Lot {
  claim all_lots.has(result)

  var rng = random.stream(seed, 0)
  lot_for(rng.below(4), rng.below(2), rng.below(4))
}

// The lot that three dice give. They have four, two and four faces.
fn lot_for(side: Int, turn: Int, gate: Int) -> Lot {
  leaves = Side.all[side]
  Lot { leaves, then: leaves.turned(is_left: turn == 0), gate: Side.all[gate] }
}

// There's one for each way that the dice can fall.
const all_lots: List<Lot> = List.filled_by(32, i => lot_for(i / 8, i / 4 % 2, i % 4))

// If the dice are fair, then every gate is as likely as any other after each of the eight starts.
pub proof fn start_is_no_hint(leaves: Side, then: Side, gate: Side) {
  spec is_a_bend = then != leaves and then != leaves.opposite()
  claim all_lots.count(lot => lot == Lot { leaves, then, gate }) == if is_a_bend { 1 } else { 0 }
}

// And whatever the kind of maze and the gate, half of the routes have the extra bend.
pub proof fn extra_bend_is_even(recipe: Recipe, gate: Side, has_extra_bend: Bool) {
  claim all_lots.count(lot => {
    lot.gate == gate and lot.traits(recipe) == recipe.traits(has_extra_bend)
  }) == 4
}

// The route's first cells, from the scarecrow out.
pub fn Lot.start(self, scarecrow: Cell) -> List<Cell> {
  [scarecrow, scarecrow.next(@leaves), scarecrow.next(@leaves).next(@then)]
}

// A route goes straight out through its gate. So it has an odd number of bends just when it sets
// off crosswise to that.
pub fn Lot.traits(self, recipe: Recipe) -> Traits {
  is_crosswise = @leaves != @gate and @leaves != @gate.opposite()
  is_odd = recipe.traits(has_extra_bend: false).bends % 2 == 1
  recipe.traits(has_extra_bend: is_crosswise != is_odd)
}

pub fn Lot.fits(self, maze: Maze) -> Bool {
  claim if result {
    first = maze.layout.scarecrow.next(@leaves)
    maze.right_gate == @gate
      and maze.route[maze.route.size - 2] == first
      and maze.route[maze.route.size - 3] == first.next(@then)
      and maze.traits() == @traits(maze.order.recipe)
  }

  maze.right_gate == @gate
    and maze.route.reversed().starts_with(@start(maze.layout.scarecrow))
    and maze.traits() == @traits(maze.order.recipe)
}
