// The corn, which grows on the lines between cells wherever there's no passage.
import browser
import math { tau }
import ../rules/field { Cell, Side, all_cells, cells_across }
import ../rules/maze { Maze }
import ./pen { Pen, Point, line, lines, new_sprite, oval, scatter, stamp }

const plant_width = 0.62
const plants_per_wall = 4

pub type Wall = (Point, Point)

// A cell that no path reaches is planted too, with a wall across it each way.
pub fn walls(maze: Maze) -> List<Wall> {
  var found = List<Wall>()
  for cell in all_cells {
    for side in sides_owned_by(cell) {
      is_gate = cell == maze.layout.entrance(side)
      if not is_gate and not maze.field.joins(cell, cell.next(side)) {
        found.push(edge(cell, side))
      }
    }

    if maze.field.exits(cell).is_empty() {
      found.push((edge(cell, :north).0, edge(cell, :south).1))
      found.push((edge(cell, :north).1, edge(cell, :south).0))
    }
  }

  found
}

// Two cells share each edge, so a cell has only its north and west ones unless it's the last.
fn sides_owned_by(cell: Cell) -> List<Side> {
  Side.all.filter(side => side is :north | :west or not cell.next(side).is_in_field())
}

fn edge(cell: Cell, side: Side) -> Wall {
  (x, y) = (F64(cell.column), F64(cell.row))
  match side {
    :north => (Point { x, y }, Point { x: x + 1.0, y })
    :east => (Point { x: x + 1.0, y }, Point { x: x + 1.0, y: y + 1.0 })
    :south => (Point { x, y: y + 1.0 }, Point { x: x + 1.0, y: y + 1.0 })
    :west => (Point { x, y }, Point { x, y: y + 1.0 })
  }
}

// `height` goes from 0 to 1 as the corn springs up.
pub fn paint_corn(pen: Pen, sprites: [Pen], walls: [Wall], height: F64) {
  pen.save()
  pen.translate(0.07 * height, 0.1 * height)
  lines(pen, "#6b451a40", 0.44 * height, walls)
  pen.restore()
  lines(pen, "#1f4420", 0.32 * height, walls)

  for at in plants(walls) {
    sprite =
      sprites[(scatter(at, 1.0) * F64(sprites.size)).floor().to_int_clamped(0, sprites.size - 1)]
    spot = Point { x: at.x + 0.06 * scatter(at, 2.0) - 0.03, y: at.y - 0.06 * scatter(at, 3.0) }
    stamp(pen, sprite, spot, plant_width * height * (0.88 + 0.2 * scatter(at, 4.0)))
  }
}

fn plants(walls: [Wall]) -> List<Point> {
  walls.flat_map(((from, to)) => {
    List.filled_by(plants_per_wall, i => from.toward(to, F64(i) / F64(plants_per_wall - 1)))
  })
}

// A few plants as they look from above, to stamp along the walls.
pub fn new_sprites() -> List<Pen> {
  var sprites = List<Pen>()
  for variety in 0..10 {
    pen = new_sprite(plant_width)
    (turn, hue) = (F64(variety) * 1.7, 88 + variety * 7 % 22)
    paint_leaves(pen, "hsl({hue + 14} 46% 25%)", 6, 0.3, turn)
    paint_leaves(pen, "hsl({hue + 4} 48% 35%)", 5, 0.25, turn + 0.6)
    paint_leaves(pen, "hsl({hue - 8} 54% 47%)", 3, 0.19, turn + 1.5)
    if variety % 5 == 0 {
      paint_cob(pen, turn)
    } else {
      paint_leaves(pen, "#f5d663", 5, 0.075, turn)
    }

    sprites.push(pen)
  }

  sprites
}

fn paint_leaves(pen: Pen, color: Str, count: Int, length: F64, turn: F64) {
  pen.save()
  pen.fill_style = color
  pen.rotate(turn)
  for _ in 0..count {
    pen.rotate(tau / F64(count))
    pen.begin_path()
    pen.move_to(0, 0)
    pen.quadratic_curve_to(length * 0.45, -length * 0.42, length, length * 0.14)
    pen.quadratic_curve_to(length * 0.4, length * 0.16, 0, length * 0.08)
    pen.fill()
  }

  pen.restore()
}

fn paint_cob(pen: Pen, turn: F64) {
  pen.rotate(0.7 * turn.sin())
  oval(pen, "#b9831c", 0.0, -0.03, 0.066, 0.15)
  oval(pen, "#ffd84a", -0.008, -0.036, 0.052, 0.138)
  for x in [-0.06, 0.06] {
    line(pen, "#8fbf4a", 0.05, Point { x: 0.0, y: 0.12 }, Point { x, y: 0.02 })
  }
}

// Shoots come up all over the field, in a wave from the scarecrow. They're the same for every
// maze, so watching them doesn't add to the look.
pub fn paint_shoots(pen: Pen, sprites: [Pen], scarecrow: Point, growth: F64) {
  for row in 0..=2 * cells_across {
    for column in 0..=2 * cells_across {
      if row % 2 == 1 and column % 2 == 1 { continue }
      at = Point { x: F64(column) / 2.0, y: F64(row) / 2.0 }
      delay = (at.x - scarecrow.x).hypot(at.y - scarecrow.y) / 20.0 + 0.1 * scatter(at, 5.0)
      size = ((growth - delay) * 4.0).clamp(0.0, 1.0)
      if size > 0.0 {
        stamp(pen, sprites[(row * 3 + column) % sprites.size], at, 0.3 * size)
      }
    }
  }
}
