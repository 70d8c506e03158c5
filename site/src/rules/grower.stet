// Grows a maze to order. All four gates get a trail with the same paces, bends and forks, so that
// those give no hint of which one is right.
import random { Rng }
import ./field { Cell, Side }
import ./layout { Layout, Offset }
import ./lot { Lot, draw }
import ./maze { Maze, Order, confirm }
import ./plot { Plot }
import ./recipe { Traits, easiest }
import ./trail { Goal }

// How much further each gate is than the one before, in cells, so that the eye can rank them too.
const clear_gap = 0.5

const shortest_dead_end = 3
const longest_dead_end = 5

// A wrong trail ends as close to the scarecrow as there's room for.
const near_misses = [2, 4, 6]

const plots_per_layout = 40

// The same order and seed always give the same maze.
pub fn grow(order: Order, seed: u32) -> Maze {
  claim result.order == order and draw(seed).fits(result)

  lot = draw(seed)
  var rng = random.stream(seed, 1)
  loop {
    layout = pick_layout(edit rng)
    if layout.rank(lot.gate) != order.rank { continue }
    for _ in 0..plots_per_layout {
      plot = cut_paths(edit rng, layout, lot, lot.traits(order.recipe)) else continue
      if confirm(order, plot.field, layout) is some(maze) and lot.fits(maze) { return maze }
    }
  }
}

// This doesn't know which gate will be right, so where things stand gives nothing away.
fn pick_layout(edit rng: Rng) -> Layout {
  loop {
    scarecrow = Cell { column: rng.between(5, 9), row: rng.between(5, 9) }
    offsets = [offset(edit rng), offset(edit rng), offset(edit rng), offset(edit rng)]
    layout = Layout { scarecrow, offsets }
    if Side.all.all(gate => could_be_right(layout, gate)) and has_clear_ranks(layout) {
      return layout
    }
  }
}

fn offset(edit rng: Rng) -> Offset { rng.between(2, 12) }

// A detour adds an even number of paces, and even the shortest route needs room to set off the
// wrong way, and to wind.
fn could_be_right(layout: Layout, gate: Side) -> Bool {
  spare = easiest.paces - layout.entrance(gate).paces_to(layout.scarecrow)
  spare >= 6 and spare % 2 == 0
}

fn has_clear_ranks(layout: Layout) -> Bool {
  distances = Side.all.map(gate => F64(layout.squared_distance(gate)).sqrt()).sorted()
  every i in 1..distances.size { distances[i] - distances[i - 1] >= clear_gap }
}

fn cut_paths(edit rng: Rng, layout: Layout, lot: Lot, traits: Traits) -> Plot? {
  var plot = Plot()
  start = lot.start(layout.scarecrow)
  for cell in start { plot.reserve(cell) }
  for gate in Side.all { plot.reserve(layout.entrance(gate)) }

  // The trail that's cut first has the most room, and that shows, so it's any of the four.
  var trails = List<List<Cell>>()
  for gate in rng.sample(Side.all, 4) {
    goals: List<Goal> = if gate == lot.gate {
      for cell in start { plot.release(cell) }
      [Goal { cells: copy start, slack: 0 }]
    } else {
      near_misses.map(slack => Goal { cells: [layout.scarecrow], slack })
    }

    trails.push(try cut_trail(edit plot, edit rng, layout, gate, traits, goals))
  }

  bend_chance = F64(traits.bends) / F64(traits.paces)
  for cells in trails {
    if not cut_dead_ends(edit plot, edit rng, cells, traits.forks, bend_chance) { return none }
  }

  plot.fill(edit rng, bend_chance)
  plot
}

fn cut_trail(
  edit plot: Plot,
  edit rng: Rng,
  layout: Layout,
  gate: Side,
  traits: Traits,
  goals: [Goal],
) -> List<Cell>? {
  (start, heading) = (layout.entrance(gate), gate.opposite())
  for goal in goals {
    cells = trail.find(edit plot, edit rng, start, heading, traits.paces, traits.bends, goal)
      else continue
    plot.cut(cells)
    return cells
  }

  none
}

// Returns false if there isn't room for that many.
fn cut_dead_ends(
  edit plot: Plot,
  edit rng: Rng,
  cells: [Cell],
  count: Int,
  bend_chance: F64,
) -> Bool {
  var left = count
  inner = cells[1..cells.size - 1]
  for fork in rng.sample(inner, inner.size) {
    if left == 0 { break }
    paces = rng.between(shortest_dead_end, longest_dead_end)
    dead_end = plot.wander(edit rng, fork, paces, bend_chance)
    if dead_end.size > shortest_dead_end {
      plot.cut(dead_end)
      left -= 1
    }
  }

  left == 0
}
