// Water that's poured into a field. It's what settles every question about a maze.
import ./field { Cell, Field }

// How the water got to a cell: in how many paces, and from which neighbor.
pub data Arrival { paces: Int, from: Cell }

// Every cell that the water reaches.
pub type Water = Map<Cell, Arrival>

// The water starts at its source, comes into every other wet cell from a neighbor, and is never
// held back at an open passage.
pub spec fn is_flood(field: Field, source: Cell, water: Water) -> Bool {
  is_fed(field, source, water) and every cell, _ in water { has_spread(field, water, cell) }
}

spec fn is_fed(field: Field, source: Cell, water: Water) -> Bool {
  water.has(source) and water[source].paces == 0 and every cell, arrival in water {
    cell == source or (arrival.paces > 0 and has_feeder(field, water, cell, arrival))
  }
}

spec fn has_feeder(field: Field, water: Water, cell: Cell, arrival: Arrival) -> Bool {
  field.joins(arrival.from, cell)
    and water.has(arrival.from)
    and water[arrival.from].paces == arrival.paces - 1
}

spec fn has_spread(field: Field, water: Water, cell: Cell) -> Bool {
  every other: Cell {
    if field.joins(cell, other) {
      water.has(other) and water[other].paces <= water[cell].paces + 1
    }
  }
}

pub fn flood(field: Field, source: Cell) -> Water {
  claim is_flood(field, source, result)

  var water = Map<Cell, Arrival>(), paces = 0
  water[source] = Arrival { paces, from: source }
  loop {
    invariant paces >= 0 and is_fed(field, source, water)
    invariant every cell, arrival in water {
      arrival.paces == paces or (arrival.paces < paces and has_spread(field, water, cell))
    }

    front = next_front(field, water, paces)
    if front.is_empty() { return water }
    water = merged(water, front)
    paces += 1
  }
}

// The dry cells that are one pace on from those that the water has just reached.
fn next_front(field: Field, water: Water, paces: Int) -> Water {
  claim every cell, arrival in result {
    not water.has(cell) and arrival.paces == paces + 1 and has_feeder(field, water, cell, arrival)
  }

  claim every cell, arrival in water {
    arrival.paces != paces or is_surrounded(field, cell, water, result)
  }

  var front = Map<Cell, Arrival>()
  for from, arrival in water {
    invariant every cell, earlier in water {
      _rest.has(cell) or earlier.paces != paces or is_surrounded(field, cell, water, front)
    }

    if arrival.paces != paces { continue }
    for cell in field.exits(from) {
      if not water.has(cell) { front[cell] = Arrival { paces: paces + 1, from } }
    }
  }

  front
}

spec fn is_surrounded(field: Field, cell: Cell, water: Water, front: Water) -> Bool {
  every other: Cell {
    if field.joins(cell, other) { water.has(other) or front.has(other) }
  }
}

fn merged(take water: Water, front: Water) -> Water {
  claim every cell: Cell {
    result.get(cell) == if front.has(cell) { front.get(cell) } else { (old water).get(cell) }
  }

  for cell, arrival in front { water[cell] = arrival }
  water
}

// The way that the water took from its source to a wet cell.
pub fn route(field: Field, source: Cell, water: Water, end: Cell) -> List<Cell> {
  proved require is_flood(field, source, water) and water.has(end)
  claim field.is_walk(result, source, end) and water[end].paces == result.size - 1
  claim every i, cell in result { water.has(cell) and water[cell].paces == i }

  var cells: List<Cell> = [end]
  while cells[0] != source {
    invariant water.has(cells[0]) and water[end].paces == water[cells[0]].paces + cells.size - 1
    invariant every i, cell in cells {
      water.has(cell) and water[cell].paces == water[cells[0]].paces + i
    }

    cells.insert(0, water[cells[0]].from)
  }

  cells
}

// Wherever someone can walk, the water gets there too, and in no more paces.
pub proof fn water_keeps_up(field: Field, source: Cell, water: Water, walk: [Cell], end: Cell) {
  require is_flood(field, source, water) and field.is_walk(walk, source, end)
  claim water.has(end) and water[end].paces <= walk.size - 1

  if walk.size > 1 {
    water_keeps_up(field, source, water, walk[..walk.size - 1], walk[walk.size - 2])
  }
}
