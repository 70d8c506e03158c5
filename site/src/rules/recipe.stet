// The three things that make a route hard to follow. Each is set by itself, at one of two levels.
import json { Json }
import ./field { Cell, Field }

pub data Traits { paces: Int, bends: Int, forks: Int }
pub Traits is Json

pub const easiest = Traits { paces: 16, bends: 5, forks: 0 }
pub const hardest = Traits { paces: 28, bends: 11, forks: 4 }

pub data Recipe { is_long: Bool, is_twisty: Bool, is_forked: Bool }
pub Recipe is Json

pub fn Recipe.traits(self) -> Traits {
  Traits {
    paces: if @is_long { hardest.paces } else { easiest.paces },
    bends: if @is_twisty { hardest.bends } else { easiest.bends },
    forks: if @is_forked { hardest.forks } else { easiest.forks },
  }
}

// Changing one part of a recipe changes that trait, and no other.
claim every a: Recipe {
  every b: Recipe {
    (a.traits().paces == b.traits().paces) == (a.is_long == b.is_long)
      and (a.traits().bends == b.traits().bends) == (a.is_twisty == b.is_twisty)
      and (a.traits().forks == b.traits().forks) == (a.is_forked == b.is_forked)
  }
}

// The traits that a route really has.
pub fn measure(field: Field, route: [Cell]) -> Traits {
  Traits { paces: route.size - 1, bends: bends(route).size, forks: forks(field, route).size }
}

// The cells at which a route turns a corner.
pub fn bends(route: [Cell]) -> List<Cell> {
  var corners = List<Cell>()
  for i in 2..route.size {
    (before, after) = (route[i - 2], route[i])
    if before.column != after.column and before.row != after.row { corners.push(route[i - 1]) }
  }

  corners
}

// The first cell of each path that branches off a route.
pub fn forks(field: Field, route: [Cell]) -> List<Cell> {
  route.flat_map(cell => field.exits(cell)).filter(cell => not route.has(cell))
}
