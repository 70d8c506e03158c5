// The grass, the bare earth and the gateways. Nothing here depends on the maze's paths.
import browser
import random { Rng }
import ../rules/field { Side }
import ../rules/layout { Layout }
import ./pen { Pen, Point, disc, field_width, line, outside, oval, picture_width, verge }

const earth = "#ebcf94"

// This is the same for every maze.
pub fn paint_land(pen: Pen) {
  var rng = random.new(1)
  paint_grass(pen, edit rng)
  for _ in 0..16 {
    paint_pumpkin(pen, corner_spot(edit rng), 0.13 + 0.1 * rng.float())
  }

  paint_earth(pen, edit rng)
}

fn paint_grass(pen: Pen, edit rng: Rng) {
  light = pen.create_linear_gradient(0, 0, field_width, field_width)
  light.add_color_stop(0, "#8a9a45")
  light.add_color_stop(1, "#5f7c3a")
  pen.fill_style = light
  pen.fill_rect(-verge, -verge, picture_width, picture_width)

  for i in 0..9000 {
    root = Point { x: rng.float() * picture_width - verge, y: rng.float() * picture_width - verge }
    tip = Point { x: root.x + 0.12 * rng.float() - 0.04, y: root.y - 0.08 - 0.1 * rng.float() }
    if 0.0 < root.x < field_width and 0.0 < root.y < field_width { continue }
    line(pen, if i % 2 == 0 { "#c3c96855" } else { "#37562a55" }, 0.025, root, tip)
    if i % 70 == 0 { disc(pen, "#fff6d9", tip, 0.035) }
  }
}

fn paint_earth(pen: Pen, edit rng: Rng) {
  pen.fill_style = earth
  pen.fill_rect(0, 0, field_width, field_width)
  for i in 0..2600 {
    at = Point { x: rng.float() * field_width, y: rng.float() * field_width }
    disc(pen, if i % 2 == 0 { "#b98f4e30" } else { "#fff4d055" }, at, 0.012 + 0.03 * rng.float())
  }
}

// The gates are never near the corners of the verge.
fn corner_spot(edit rng: Rng) -> Point {
  (along, out) = (rng.float() * 2.0 - 1.1, -0.65 - 0.55 * rng.float())
  (x, y) = if rng.chance(0.5) { (along, out) } else { (out, along) }
  Point {
    x: if rng.chance(0.5) { x } else { field_width - x },
    y: if rng.chance(0.5) { y } else { field_width - y },
  }
}

fn paint_pumpkin(pen: Pen, at: Point, radius: F64) {
  oval(pen, "#23381a55", at.x + 0.06, at.y + radius * 0.5, radius * 1.25, radius * 0.65)
  oval(pen, "#c8611c", at.x, at.y, radius * 1.15, radius * 0.9)
  oval(pen, "#e57d26", at.x, at.y, radius * 0.8, radius * 0.9)
  oval(pen, "#f59a3c", at.x, at.y, radius * 0.33, radius * 0.9)
  stalk = Point { x: at.x + 0.03, y: at.y - radius * 1.15 }
  line(pen, "#4a4a1f", 0.05, Point { x: at.x, y: at.y - radius * 0.75 }, stalk)
}

// A track is worn across the verge to each gate.
pub fn paint_tracks(pen: Pen, layout: Layout) {
  for gate in Side.all {
    line(pen, "#d9bd7f66", 0.95, outside(layout, gate, 0.45), outside(layout, gate, verge))
    line(pen, earth, 0.7, outside(layout, gate, 0.0), outside(layout, gate, verge))
  }
}

pub fn paint_gateposts(pen: Pen, layout: Layout) {
  for gate in Side.all {
    middle = outside(layout, gate, 0.08)
    (x, y) = if gate is :north | :south { (0.5, 0.0) } else { (0.0, 0.5) }
    paint_post(pen, Point { x: middle.x - x, y: middle.y - y })
    paint_post(pen, Point { x: middle.x + x, y: middle.y + y })
  }
}

fn paint_post(pen: Pen, at: Point) {
  top = Point { x: at.x, y: at.y - 0.16 }
  line(pen, "#1c261055", 0.3, at, Point { x: at.x + 0.12, y: at.y + 0.08 })
  line(pen, "#6d4323", 0.3, at, top)
  disc(pen, "#c8955a", top, 0.135)
  disc(pen, "#a8733e", top, 0.06)
}
