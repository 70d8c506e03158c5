// A square field of corn, and the passages that are cut through it.
import json { Json }

pub const cells_across = 15

pub type Side = north | east | south | west
pub Side is Json

pub table Side.opposite(self) -> Side {
  :north => :south
  :east  => :west
  :south => :north
  :west  => :east
}

pub fn Side.turned(self, is_left: Bool) -> Side {
  Side.all[(Int(self) + if is_left { 3 } else { 1 }) % 4]
}

pub data Cell { column: Int, row: Int }

pub const all_cells: List<Cell> = List.filled_by(cells_across * cells_across, i => Cell {
  column: i % cells_across,
  row: i / cells_across,
})

pub fn Cell.next(self, side: Side) -> Cell {
  match side {
    :north => Cell { ..self, row: @row - 1 }
    :east => Cell { ..self, column: @column + 1 }
    :south => Cell { ..self, row: @row + 1 }
    :west => Cell { ..self, column: @column - 1 }
  }
}

pub fn Cell.neighbors(self) -> List<Cell> {
  [@next(:north), @next(:east), @next(:south), @next(:west)]
}

pub fn Cell.is_in_field(self) -> Bool { 0 <= @column < cells_across and 0 <= @row < cells_across }

// A pace is a step to a neighboring cell. This counts them as if there were no corn in the way.
pub fn Cell.paces_to(self, other: Cell) -> Int {
  (@column - other.column).abs() + (@row - other.row).abs()
}

// A field starts as solid corn.
pub type Field { passages: Set<(Cell, Cell)> }

pub fn Field.new() -> Field { Field { passages: Set() } }

// Cuts a passage from each of these cells to the next.
pub fn Field.cut(edit self, cells: [Cell]) {
  for i in 1..cells.size { @passages.add((cells[i - 1], cells[i])) }
}

// Whether one pace leads from `a` to `b`.
pub fn Field.joins(self, a: Cell, b: Cell) -> Bool {
  a.is_in_field()
    and b.is_in_field()
    and a.paces_to(b) == 1
    and (@passages.has((a, b)) or @passages.has((b, a)))
}

pub fn Field.exits(self, cell: Cell) -> List<Cell> {
  claim every other: Cell { result.has(other) == @joins(cell, other) }

  cell.neighbors().filter(other => @joins(cell, other))
}

// Whether someone could walk through these cells in order, without pushing through the corn.
pub spec fn Field.is_walk(self, cells: [Cell], from: Cell, to: Cell) -> Bool {
  cells.size > 0
    and cells[0] == from
    and cells[cells.size - 1] == to
    and every i in 1..cells.size { @joins(cells[i - 1], cells[i]) }
}
