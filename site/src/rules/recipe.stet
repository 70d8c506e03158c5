// The three things that make a route hard to follow. Each is set by itself, at one of two levels.
import json { Json }
import ./field { Cell, Field, Side }

pub data Traits { paces: Int, bends: Int, forks: Int }
pub Traits is Json

// With fewer paces, a twisty route that sets off the wrong way couldn't get back to a far gate.
pub const easiest = Traits { paces: 18, bends: 6, forks: 0 }
pub const hardest = Traits { paces: 28, bends: 11, forks: 4 }

pub data Recipe { is_long: Bool, is_twisty: Bool, is_forked: Bool }
pub Recipe is Json

// Half of the routes of each kind have an extra bend. If they all had the same number, the side
// that one leaves the scarecrow by would rule out two gates.
pub fn Recipe.traits(self, has_extra_bend: Bool) -> Traits {
  Traits {
    paces: if @is_long { hardest.paces } else { easiest.paces },
    bends: (if @is_twisty { hardest.bends } else { easiest.bends }) + Int(has_extra_bend),
    forks: if @is_forked { hardest.forks } else { easiest.forks },
  }
}

pub fn Recipe.allows(self, route: Traits) -> Bool {
  route == @traits(has_extra_bend: false) or route == @traits(has_extra_bend: true)
}

// Changing one part of a recipe changes that trait, and no other. The extra bend changes only the
// bends, and never makes a plain route as twisty as a twisty one.
pub proof fn vary_separately(a: Recipe, b: Recipe, extra_in_a: Bool, extra_in_b: Bool) {
  spec first = a.traits(extra_in_a)
  spec second = b.traits(extra_in_b)
  claim (first.paces == second.paces) == (a.is_long == b.is_long)
  claim (first.bends == second.bends) == (a.is_twisty == b.is_twisty and extra_in_a == extra_in_b)
  claim if a.is_twisty and not b.is_twisty { first.bends > second.bends }
  claim (first.forks == second.forks) == (a.is_forked == b.is_forked)
}

// The traits that a route really has.
pub fn measure(field: Field, route: [Cell]) -> Traits {
  Traits { paces: route.size - 1, bends: bends(route).size, forks: forks(field, route).size }
}

// The cells at which a route turns a corner.
pub fn bends(route: [Cell]) -> List<Cell> {
  claim if goes_onward(route) { result.size == changes_of_heading(route, route.size) }

  var corners = List<Cell>()
  for i in 2..route.size {
    (before, after) = (route[i - 2], route[i])
    if before.column != after.column and before.row != after.row { corners.push(route[i - 1]) }
  }

  corners
}

// Each cell is one pace from the last, and the route never steps straight back.
pub spec fn goes_onward(route: [Cell]) -> Bool {
  (every cell in route { cell.is_in_field() })
    and (every i in 1..route.size { route[i - 1].paces_to(route[i]) == 1 })
    and every i in 2..route.size { route[i - 2] != route[i] }
}

// How many paces, among a route's first `cells`, go a different way from the one before.
pub spec fn changes_of_heading(route: [Cell], cells: Int) -> Int {
  if cells < 3 or cells > route.size { return 0 }
  (a, b, c) = (route[cells - 3], route[cells - 2], route[cells - 1])
  is_straight = b.column - a.column == c.column - b.column and b.row - a.row == c.row - b.row
  changes_of_heading(route, cells - 1) + if is_straight { 0 } else { 1 }
}

// How many gaps in the corn lead off a route.
pub spec fn openings(field: Field, route: [Cell]) -> Int {
  route.sum(cell => openings_at(field, route, cell))
}

spec fn openings_at(field: Field, route: [Cell], cell: Cell) -> Int {
  Side.all.count(side => field.joins(cell, cell.next(side)) and not route.has(cell.next(side)))
}

// The first cell of each path that branches off a route.
pub fn forks(field: Field, route: [Cell]) -> List<Cell> {
  claim result.size == openings(field, route)
  claim every cell: Cell {
    result.has(cell) == (not route.has(cell) and any from in route { field.joins(from, cell) })
  }

  var starts = List<Cell>()
  for i, from in route {
    invariant starts.size == route[..i].sum(cell => openings_at(field, route, cell))

    starts.append(ways_off(field, route, from))
  }

  starts
}

fn ways_off(field: Field, route: [Cell], from: Cell) -> List<Cell> {
  claim result.size == openings_at(field, route, from)
  claim every cell: Cell {
    result.has(cell) == (not route.has(cell) and field.joins(from, cell))
  }

  field.exits(from).filter(cell => not route.has(cell))
}
