// A maze that's fit to play. The only way to get one is to have a field pass `confirm`, so whatever
// grows the field needs no proof of its own.
import crc { crc32 }
import json { Json }
import ./field { Cell, Field, Side, all_cells }
import ./flood { Water, is_flood }
import ./layout { Layout, Rank }
import ./recipe { Recipe, Traits, changes_of_heading, goes_onward, measure, openings }

// What a round asks of its maze: the kind of route, and which gate it starts from.
pub data Order { recipe: Recipe, rank: Rank }
pub Order is Json

// Every wrong gate leads at least this many paces, which is more than the field is wide.
pub const shortest_false_trail = 16

pub type Maze {
  pub readonly order: Order,
  pub readonly field: Field,
  pub readonly layout: Layout,
  pub readonly right_gate: Side,
  pub readonly route: List<Cell>,
  floods: List<Water>,
}
  claim @floods.size == 4
  claim every gate: Side { is_flood(@field, @layout.entrance(gate), @floods[Int(gate)]) }
  claim every gate: Side {
    @floods[Int(gate)].has(@layout.scarecrow) == (gate == @right_gate)
  }
  claim every gate: Side { gate == @right_gate or runs_far(@floods[Int(gate)]) }
  claim @field.is_walk(@route, @layout.entrance(@right_gate), @layout.scarecrow)
  claim @floods[Int(@right_gate)][@layout.scarecrow].paces == @route.size - 1
  claim goes_onward(@route)
  claim @order.recipe.allows(measure(@field, @route))
  claim @layout.scarecrow.is_in_field() and not @layout.has_ties()
  claim every gate: Side { (@layout.rank(gate) == @order.rank) == (gate == @right_gate) }

fn runs_far(water: Water) -> Bool {
  water.any((_, arrival) => arrival.paces >= shortest_false_trail)
}

// Floods the field from each gate, and returns none unless it's the maze that was ordered.
pub fn confirm(order: Order, field: Field, layout: Layout) -> Maze? {
  claim if result is some(maze) { maze.order == order }

  floods: List<Water> = [
    flood.flood(field, layout.entrance(:north)),
    flood.flood(field, layout.entrance(:east)),
    flood.flood(field, layout.entrance(:south)),
    flood.flood(field, layout.entrance(:west)),
  ]
  right_gate = try Side.all.first_where(gate => floods[Int(gate)].has(layout.scarecrow))
  if not Side.all.all(gate => gate == right_gate or is_false_trail(floods[Int(gate)], layout)) {
    return none
  }

  is_as_ordered = Side.all.all(gate => (layout.rank(gate) == order.rank) == (gate == right_gate))
  if layout.has_ties() or not is_as_ordered { return none }

  route = flood.route(field, layout.entrance(right_gate), floods[Int(right_gate)], layout.scarecrow)
  if not order.recipe.allows(measure(field, route)) { return none }
  Maze { order, field, layout, right_gate, route, floods }
}

fn is_false_trail(water: Water, layout: Layout) -> Bool {
  not water.has(layout.scarecrow) and runs_far(water)
}

pub fn Maze.traits(self) -> Traits {
  claim result.paces == @water_from(@right_gate)[@layout.scarecrow].paces
  claim result.bends == changes_of_heading(@route, @route.size)
  claim result.forks == openings(@field, @route)

  // These are written out, so that they don't follow a slip in the recipe.
  claim result.paces == if @order.recipe.is_long { 28 } else { 18 }
  claim if @order.recipe.is_twisty { result.bends is 11 | 12 } else { result.bends is 6 | 7 }
  claim result.forks == if @order.recipe.is_forked { 4 } else { 0 }

  measure(@field, @route)
}

// A checksum of the scarecrow, the gates and every wall. It's saved, so it has to stay as it is.
pub fn Maze.fingerprint(self) -> u32 {
  var bytes = List<u8>()
  for cell in all_cells {
    bytes.push(u8(cell == @layout.scarecrow))
    for side in Side.all {
      bytes.push(u8(cell == @layout.entrance(side) or @field.joins(cell, cell.next(side))))
    }
  }

  crc32(0, bytes)
}

// Where the water goes when this gate is opened.
pub fn Maze.water_from(self, gate: Side) -> read Water {
  claim is_flood(@field, @layout.entrance(gate), result)
  claim result.has(@layout.scarecrow) == (gate == @right_gate)
  claim gate == @right_gate or any _, arrival in result { arrival.paces >= 16 }

  @floods[Int(gate)]
}

// The floods tell the truth about walking: no walk from a wrong gate gets to the scarecrow.
pub proof fn only_one_gate_connects(maze: Maze, gate: Side, walk: [Cell]) {
  require maze.field.is_walk(walk, maze.layout.entrance(gate), maze.layout.scarecrow)
  claim gate == maze.right_gate

  source = maze.layout.entrance(gate)
  flood.water_keeps_up(maze.field, source, maze.floods[Int(gate)], walk, maze.layout.scarecrow)
}
