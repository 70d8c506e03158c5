// A search for a path with an exact number of paces and bends. As the route has to bend just
// before the scarecrow, every trail bends before its last pace.
import random { Rng }
import ./field { Cell, Side }
import ./plot { Plot }

// A search that has gone wrong early seldom recovers, so it's quicker to start another.
const tries_per_search = 120
const searches = 12

// The cells that the trail has to end with, last first. It may miss each by `slack` paces.
pub data Goal { cells: List<Cell>, slack: Int }

// The end of the trail so far, and what it has left to do.
data Tip { cell: Cell, heading: Side, paces_left: Int, bends_left: Int }

type Search { goal: Goal, cells: List<Cell>, tries_left: Int = tries_per_search }

// The trail's first pace is towards `heading`. The plot is left as it was.
pub fn find(
  edit plot: Plot,
  edit rng: Rng,
  start: Cell,
  heading: Side,
  paces: Int,
  bends: Int,
  goal: Goal,
) -> List<Cell>? {
  first = Tip { cell: start.next(heading), heading, paces_left: paces - 1, bends_left: bends }
  for _ in 0..searches {
    var search = Search { goal, cells: [start] }
    if search.extend(edit plot, edit rng, first) { return search.cells }
  }

  none
}

fn Search.extend(edit self, edit plot: Plot, edit rng: Rng, tip: Tip) -> Bool {
  if @tries_left == 0 or not plot.is_free(tip.cell) or not tip.can_reach(@goal) { return false }
  @tries_left -= 1
  @cells.push(tip.cell)
  if tip.paces_left == 0 { return true }

  plot.reserve(tip.cell)
  is_found = tip.headings(edit rng).any(side => @extend(edit plot, edit rng, tip.moved(side)))
  plot.release(tip.cell)
  if not is_found { _ = @cells.pop() }
  is_found
}

fn Tip.can_reach(self, goal: Goal) -> Bool {
  next = min(@paces_left, goal.cells.size - 1)
  min(1, @paces_left) <= @bends_left <= @paces_left
    and @cell.paces_to(goal.cells[next]) <= @paces_left - next + goal.slack
}

fn Tip.moved(self, heading: Side) -> Tip {
  Tip {
    cell: @cell.next(heading),
    heading,
    paces_left: @paces_left - 1,
    bends_left: if heading == @heading { @bends_left } else { @bends_left - 1 },
  }
}

// The ways on, in the order to try them. These odds spread the bends evenly along the trail.
fn Tip.headings(self, edit rng: Rng) -> [Side; 3] {
  turn = @heading.turned(is_left: rng.below(2) == 0)
  if @paces_left == 1 or rng.below(@paces_left - 1) < @bends_left - 1 {
    [turn, turn.opposite(), @heading]
  } else {
    [@heading, turn, turn.opposite()]
  }
}
