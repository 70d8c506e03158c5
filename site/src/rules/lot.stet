// How a route starts, and which gate it ends at. These are drawn separately before anything is
// grown, and never drawn again, so that a pair that's hard to grow comes up as often as any other.
import random
import ./field { Cell, Side }
import ./maze { Maze }
import ./recipe { Recipe, Traits }

// The route leaves the scarecrow by one side, and bends after one pace. If the first stretch could
// be longer, a long one would point toward the gate.
pub data Lot { leaves: Side, then: Side, gate: Side }

// This doesn't know the kind of maze or the rank of gate, so the start says nothing about those.
pub fn draw(seed: u32) -> Lot {
  var rng = random.stream(seed, 0)
  leaves = Side.all[rng.below(4)]
  Lot { leaves, then: leaves.turned(is_left: rng.below(2) == 0), gate: Side.all[rng.below(4)] }
}

// The route's first cells, from the scarecrow out.
pub fn Lot.start(self, scarecrow: Cell) -> List<Cell> {
  [scarecrow, scarecrow.next(@leaves), scarecrow.next(@leaves).next(@then)]
}

// A route goes straight out through its gate. So it has an odd number of bends just when it sets
// off crosswise to that.
pub fn Lot.traits(self, recipe: Recipe) -> Traits {
  is_crosswise = @leaves != @gate and @leaves != @gate.opposite()
  is_odd = recipe.traits(has_extra_bend: false).bends % 2 == 1
  recipe.traits(has_extra_bend: is_crosswise != is_odd)
}

pub fn Lot.fits(self, maze: Maze) -> Bool {
  maze.right_gate == @gate and maze.route.reversed().starts_with(@start(maze.layout.scarecrow))
}
