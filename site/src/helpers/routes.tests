// The way that a maze's route heads, for the tests of what that gives away.
import ../rules/field { Side }
import ../rules/maze { Maze }

// The side that each pace of the route heads for, from the scarecrow out.
pub fn headings(maze: Maze) -> List<Side> {
  cells = maze.route.reversed()
  List.filled_by(cells.size - 1, i => {
    Side.all.first_where(side => cells[i].next(side) == cells[i + 1]) else panic("There's a gap.")
  })
}

pub fn heading_after_first_bend(maze: Maze) -> Side {
  sides = headings(maze)
  sides.first_where(side => side != sides[0]) else panic("The route is straight.")
}
