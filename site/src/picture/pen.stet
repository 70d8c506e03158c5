// The picture's coordinates, and a few shapes. Lengths are in cells, and (0, 0) is the field's top
// left corner.
import browser
import math { tau }
import ../rules/field { Cell, Side, cells_across }
import ../rules/layout { Layout }

pub type Pen = CanvasRenderingContext2D

pub const field_width = F64(cells_across)

// The gates stand on a verge of grass.
pub const verge = 1.6
pub const picture_width = field_width + 2.0 * verge

// The canvas has a fixed size, and CSS fits it to the screen.
pub const picture_pixels = 1400
const pixels_per_cell = F64(picture_pixels) / picture_width

pub data Point { x: F64, y: F64 }

pub fn center(cell: Cell) -> Point { Point { x: F64(cell.column) + 0.5, y: F64(cell.row) + 0.5 } }

pub fn Point.toward(self, other: Point, share: F64) -> Point {
  Point { x: @x + (other.x - @x) * share, y: @y + (other.y - @y) * share }
}

// The point that's `distance` outside a gate's opening.
pub fn outside(layout: Layout, gate: Side, distance: F64) -> Point {
  center(layout.entrance(gate)).toward(center(layout.doorstep(gate)), 0.5 + distance)
}

// Goes from 0 to 1 as `time` goes from `start` to `start + length`.
pub fn progress(time: Int, start: Int, length: Int) -> F64 {
  (F64(time - start) / F64(length)).clamp(0.0, 1.0)
}

// A number from 0 to 1 that looks random, but is always the same for a place.
pub fn scatter(at: Point, salt: F64) -> F64 {
  ((at.x * 12.9898 + at.y * 78.233 + salt * 37.719).sin() * 43758.5453).floor_mod(1.0)
}

pub fn for_picture(canvas: HTMLCanvasElement) -> Pen { pen_for(canvas, picture_width, verge) }

// A canvas off the screen that covers the whole picture, for something that's slow to draw.
pub fn new_layer() -> Pen { for_picture(new_canvas(F64(picture_pixels))) }

pub fn new_blurry_layer() -> Pen { for_picture(new_canvas(F64(picture_pixels) / 6.0)) }

// A small canvas off the screen, with (0, 0) in its middle.
pub fn new_sprite(width: F64) -> Pen {
  pen_for(new_canvas(width * pixels_per_cell), width, width / 2.0)
}

fn new_canvas(pixels: F64) -> HTMLCanvasElement {
  canvas = document.create_element("canvas")
  canvas.width = pixels.round()
  canvas.height = canvas.width
  canvas
}

fn pen_for(canvas: HTMLCanvasElement, width: F64, origin: F64) -> Pen {
  pen = canvas.get_context("2d") else panic("This browser can't draw on a canvas.")
  scale = F64(canvas.width) / width
  pen.set_transform(scale, 0, 0, scale, origin * scale, origin * scale)
  pen.line_cap = :round
  pen.line_join = :round
  pen
}

pub fn wipe(layer: Pen) {
  layer.clear_rect(-verge, -verge, picture_width, picture_width)
}

pub fn stamp_layer(pen: Pen, layer: Pen) {
  pen.draw_image(layer.canvas, -verge, -verge, picture_width, picture_width)
}

pub fn stamp(pen: Pen, sprite: Pen, at: Point, width: F64) {
  pen.draw_image(sprite.canvas, at.x - width / 2.0, at.y - width / 2.0, width, width)
}

pub fn oval(pen: Pen, color: Str, x: F64, y: F64, radius_x: F64, radius_y: F64) {
  pen.fill_style = color
  pen.begin_path()
  pen.ellipse(x, y, radius_x, radius_y, 0, 0, tau)
  pen.fill()
}

pub fn disc(pen: Pen, color: Str, at: Point, radius: F64) {
  oval(pen, color, at.x, at.y, radius, radius)
}

pub fn line(pen: Pen, color: Str, width: F64, from: Point, to: Point) {
  lines(pen, color, width, [(from, to)])
}

// These are stroked as one shape, so a clear color doesn't darken where they cross.
pub fn lines(pen: Pen, color: Str, width: F64, segments: [(Point, Point)]) {
  pen.stroke_style = color
  pen.line_width = width
  pen.begin_path()
  for (from, to) in segments {
    pen.move_to(from.x, from.y)
    pen.line_to(to.x, to.y)
  }

  pen.stroke()
}

pub fn polygon(pen: Pen, color: Str, corners: [(F64, F64)]) {
  pen.fill_style = color
  pen.begin_path()
  for (x, y) in corners { pen.line_to(x, y) }
  pen.fill()
}
