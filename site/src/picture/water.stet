// The flood, and the route that's marked out once it has settled.
import browser
import ../rules/field { Side }
import ../rules/maze { Maze }
import ../rules/recipe
import ../rules/round { clearing_time, time_per_pace }
import ./pen { Pen, Point, center, disc, lines, outside, progress, scatter, verge }

// `time` is the milliseconds since the gate was opened.
pub fn paint_water(pen: Pen, maze: Maze, gate: Side, time: Int, breeze: F64) {
  streams = streams(maze, gate, time)
  lines(pen, "#8a6a3a66", 0.8, streams)
  lines(pen, "#1d7fc4", 0.68, streams)
  lines(pen, "#35a3e0", 0.46, streams)
  lines(pen, "#5cbdf0", 0.2, streams)
  lines(pen, "#d8f3ffb0", 0.035, streams.map(((from, to)) => ripple(from, to, breeze)))
}

// A stream runs into each wet cell from the one before, as far as the water has got.
fn streams(maze: Maze, gate: Side, time: Int) -> List<(Point, Point)> {
  (spring, entrance) = (outside(maze.layout, gate, verge), center(maze.layout.entrance(gate)))
  var found: List<(Point, Point)> = [
    (spring, spring.toward(entrance, progress(time, 0, clearing_time))),
  ]
  for cell, arrival in maze.water_from(gate) {
    share = progress(time, clearing_time + (arrival.paces - 1) * time_per_pace, time_per_pace)
    from = center(arrival.from)
    if arrival.paces > 0 and share > 0.0 { found.push((from, from.toward(center(cell), share))) }
  }

  found
}

// A glint that slides down a stream.
fn ripple(from: Point, to: Point, breeze: F64) -> (Point, Point) {
  share = (breeze * 1.1 + scatter(from, 6.0)).floor_mod(1.0)
  aside = 0.36 * scatter(from, 7.0) - 0.18
  (start, end) = (from.toward(to, share), from.toward(to, min(share + 0.2, 1.0)))
  (Point { x: start.x + aside, y: start.y + aside }, Point { x: end.x + aside, y: end.y + aside })
}

// Dots run back from the scarecrow to the right gate, and a cross marks each dead end off them.
pub fn paint_route(pen: Pen, maze: Maze, color: Str, age: Int) {
  for i, cell in maze.route {
    size = progress(age, (maze.route.size - 1 - i) * 14, 140)
    disc(pen, color, center(cell), 0.12 * size)
    if i > 0 {
      disc(pen, color, center(cell).toward(center(maze.route[i - 1]), 0.5), 0.065 * size)
    }
  }

  arm = 0.12 * progress(age, 300, 200)
  if arm == 0.0 { return }
  for cell in recipe.forks(maze.field, maze.route) {
    Point { x, y } = center(cell)
    lines(pen, color, 0.06, [
      (Point { x: x - arm, y: y - arm }, Point { x: x + arm, y: y + arm }),
      (Point { x: x - arm, y: y + arm }, Point { x: x + arm, y: y - arm }),
    ])
  }
}
