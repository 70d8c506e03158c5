// A field while its paths are being cut. No path is cut into another, so there are never loops.
import random { Rng }
import ./field { Cell, Field, Side, all_cells, cells_across }

pub type Plot { pub readonly field: Field, is_taken: List<Bool> }

pub fn Plot.new() -> Plot {
  Plot { field: Field(), is_taken: List.filled(all_cells.size, false) }
}

fn index_of(cell: Cell) -> Int { cell.row * cells_across + cell.column }

pub fn Plot.is_free(self, cell: Cell) -> Bool {
  cell.is_in_field() and not @is_taken[index_of(cell)]
}

// Keeps other paths out of a cell.
pub fn Plot.reserve(edit self, cell: Cell) { @is_taken[index_of(cell)] = true }

pub fn Plot.release(edit self, cell: Cell) { @is_taken[index_of(cell)] = false }

pub fn Plot.cut(edit self, path: [Cell]) {
  for cell in path { @reserve(cell) }
  @field.cut(path)
}

// A random path from `start` through free cells, which stops early if it's boxed in.
pub fn Plot.wander(self, edit rng: Rng, start: Cell, paces: Int, bend_chance: F64) -> List<Cell> {
  var path: List<Cell> = [start]
  var heading = Side.all[rng.below(4)]
  while path.size <= paces {
    here = path[path.size - 1]
    open = Side.all.filter(side => @is_free(here.next(side)) and not path.has(here.next(side)))
    if not open.has(heading) or rng.chance(bend_chance) {
      heading = rng.choice(open.filter(side => side != heading or open.size == 1)) else break
    }

    path.push(here.next(heading))
  }

  path
}

// Fills the ground that's left with paths that no gate leads to, so that the trails don't stand
// out.
pub fn Plot.fill(edit self, edit rng: Rng, bend_chance: F64) {
  for start in rng.sample(all_cells, all_cells.size) {
    if not @is_free(start) { continue }
    var unfinished: List<Cell> = [start]
    while unfinished.pop() is some(from) {
      path = @wander(edit rng, from, all_cells.size, bend_chance)
      @cut(path)
      if path.size > 1 { unfinished.extend(path) }
    }
  }
}
