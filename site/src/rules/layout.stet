// Where the scarecrow and the gates stand. There's one gate in each side of the field.
import json { Json }
import ./field { Cell, Side, cells_across }

// A gate's place among the four, by its distance from the scarecrow as the crow flies.
pub type Rank = nearest | second | third | farthest
pub Rank is Json

// How far along its side a gate is, from the left or the top.
pub type Offset = Int where 0 <= it < cells_across

pub data Layout { scarecrow: Cell, offsets: [Offset; 4] }

// The cell that's just inside a gate.
pub fn Layout.entrance(self, gate: Side) -> Cell {
  offset = @offsets[Int(gate)]
  match gate {
    :north => Cell { column: offset, row: 0 }
    :east => Cell { column: cells_across - 1, row: offset }
    :south => Cell { column: offset, row: cells_across - 1 }
    :west => Cell { column: 0, row: offset }
  }
}

// The cell that's just outside it, which is where the player sees the gate.
pub fn Layout.doorstep(self, gate: Side) -> Cell { @entrance(gate).next(gate) }

pub fn Layout.squared_distance(self, gate: Side) -> Int {
  // The gates stand in row or column -1 or 15, since the field's own are 0 to 14.
  claim result == match gate {
    :north => squared_distance_between(@scarecrow, @offsets[0], -1)
    :east => squared_distance_between(@scarecrow, 15, @offsets[1])
    :south => squared_distance_between(@scarecrow, @offsets[2], 15)
    :west => squared_distance_between(@scarecrow, -1, @offsets[3])
  }

  across = @doorstep(gate).column - @scarecrow.column
  down = @doorstep(gate).row - @scarecrow.row
  across * across + down * down
}

spec fn squared_distance_between(cell: Cell, column: Int, row: Int) -> Int {
  (column - cell.column) * (column - cell.column) + (row - cell.row) * (row - cell.row)
}

pub fn Layout.has_ties(self) -> Bool {
  Side.all.any(a => Side.all.any(b => a != b and @squared_distance(a) == @squared_distance(b)))
}

pub fn Layout.rank(self, gate: Side) -> Rank {
  claim (result == :nearest)
    == every other: Side { @squared_distance(gate) <= @squared_distance(other) }

  match Side.all.count(other => @squared_distance(other) < @squared_distance(gate)) {
    0 => :nearest
    1 => :second
    2 => :third
    else => :farthest
  }
}

// Of any two gates, the nearer has the earlier rank. With no ties, that leaves one way to rank all
// four.
pub proof fn ranks_follow_distance(layout: Layout, a: Side, b: Side) {
  require layout.scarecrow.is_in_field()
  claim (Int(layout.rank(a)) < Int(layout.rank(b)))
    == (layout.squared_distance(a) < layout.squared_distance(b))
  claim layout.has_ties() or a == b or layout.squared_distance(a) != layout.squared_distance(b)
  claim Int(Rank.nearest) < Int(Rank.second) < Int(Rank.third) < Int(Rank.farthest)
}
