// A search for a path with an exact number of paces and bends.
import random { Rng }
import ./field { Cell, Side }
import ./plot { Plot }

// A search that has gone wrong early seldom recovers, so it's quicker to start another.
const tries_per_search = 250
const searches = 12

// The trail has to end no more than `slack` paces from `cell`.
pub data Goal { cell: Cell, slack: Int }

// The end of the trail so far, and what it has left to do.
data Tip { cell: Cell, heading: Side, paces_left: Int, bends_left: Int }

type Search { goal: Goal, cells: List<Cell>, tries_left: Int = tries_per_search }

// The trail's first pace is towards `heading`. The plot is left as it was.
pub fn find(
  edit plot: Plot,
  edit rng: Rng,
  start: Cell,
  heading: Side,
  paces: Int,
  bends: Int,
  goal: Goal,
) -> List<Cell>? {
  first = Tip { cell: start.next(heading), heading, paces_left: paces - 1, bends_left: bends }
  for _ in 0..searches {
    var search = Search { goal, cells: [start] }
    if search.extend(edit plot, edit rng, first) { return search.cells }
  }

  none
}

fn Search.extend(edit self, edit plot: Plot, edit rng: Rng, tip: Tip) -> Bool {
  if @tries_left == 0 or not plot.is_free(tip.cell) or not tip.can_reach(@goal) { return false }
  @tries_left -= 1
  @cells.push(tip.cell)
  if tip.paces_left == 0 { return true }

  plot.reserve(tip.cell)
  is_found = tip.headings(edit rng).any(side => @extend(edit plot, edit rng, tip.moved(side)))
  plot.release(tip.cell)
  if not is_found { _ = @cells.pop() }
  is_found
}

fn Tip.can_reach(self, goal: Goal) -> Bool {
  0 <= @bends_left <= @paces_left and @cell.paces_to(goal.cell) <= @paces_left + goal.slack
}

fn Tip.moved(self, heading: Side) -> Tip {
  Tip {
    cell: @cell.next(heading),
    heading,
    paces_left: @paces_left - 1,
    bends_left: if heading == @heading { @bends_left } else { @bends_left - 1 },
  }
}

// The ways on, in the order to try them. These odds spread the bends evenly along the trail.
fn Tip.headings(self, edit rng: Rng) -> [Side; 3] {
  turn = Side.all[(Int(@heading) + 1 + 2 * rng.below(2)) % 4]
  if rng.below(@paces_left) < @bends_left {
    [turn, turn.opposite(), @heading]
  } else {
    [@heading, turn, turn.opposite()]
  }
}
