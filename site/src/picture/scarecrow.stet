// The scarecrow, which stands on its cell and is tall enough to show above the mist.
import browser
import math { tau }
import ./pen { Pen, Point, disc, line, oval, polygon, scatter }

const straw = "#f7d154"
const outline = "#3a2412"

// It's kept within its cell, so that it doesn't hide which way its path leaves.
pub fn paint_scarecrow(pen: Pen, at: Point, lean: F64, hop: F64) {
  pen.save()
  pen.translate(at.x, at.y + 0.36 - hop)
  pen.rotate(lean)
  pen.scale(0.88, 0.88)
  line(pen, outline, 0.07, Point { x: 0.0, y: 0.0 }, Point { x: 0.0, y: -0.4 })
  paint_body(pen)
  paint_head(pen)
  pen.restore()
}

fn paint_body(pen: Pen) {
  for spread in [-0.07, 0.0, 0.07] {
    line(pen, straw, 0.04, Point { x: -0.46, y: -0.42 + spread }, Point { x: -0.3, y: -0.42 })
    line(pen, straw, 0.04, Point { x: 0.46, y: -0.42 + spread }, Point { x: 0.3, y: -0.42 })
  }

  (left, right) = (Point { x: -0.28, y: -0.42 }, Point { x: 0.28, y: -0.42 })
  line(pen, outline, 0.21, left, right)
  polygon(pen, outline, [(-0.17, -0.45), (0.17, -0.45), (0.21, -0.08), (-0.21, -0.08)])
  line(pen, "#e23d2c", 0.15, left, right)
  polygon(pen, "#e23d2c", [(-0.14, -0.45), (0.14, -0.45), (0.175, -0.11), (-0.175, -0.11)])
  polygon(pen, "#3d6fb4", [(0.02, -0.3), (0.12, -0.31), (0.13, -0.2), (0.03, -0.19)])
}

fn paint_head(pen: Pen) {
  disc(pen, outline, Point { x: 0.0, y: -0.6 }, 0.17)
  disc(pen, "#fbe7bd", Point { x: 0.0, y: -0.6 }, 0.145)
  disc(pen, outline, Point { x: -0.055, y: -0.61 }, 0.024)
  disc(pen, outline, Point { x: 0.055, y: -0.61 }, 0.024)
  line(pen, outline, 0.018, Point { x: -0.05, y: -0.53 }, Point { x: 0.05, y: -0.53 })
  oval(pen, outline, 0.0, -0.71, 0.27, 0.065)
  polygon(pen, outline, [(-0.15, -0.72), (-0.08, -0.92), (0.11, -0.9), (0.15, -0.72)])
  line(pen, "#e23d2c", 0.04, Point { x: -0.11, y: -0.77 }, Point { x: 0.12, y: -0.77 })
}

// A glow that draws the eye to the scarecrow.
pub fn paint_halo(pen: Pen, at: Point, radius: F64, strength: F64) {
  glow = pen.create_radial_gradient(at.x, at.y, 0, at.x, at.y, radius)
  glow.add_color_stop(0, "rgb(255 244 190 / {strength})")
  glow.add_color_stop(0.45, "rgb(255 214 110 / {strength * 0.6})")
  glow.add_color_stop(1, "rgb(255 200 90 / 0)")
  pen.fill_style = glow
  pen.fill_rect(at.x - radius, at.y - radius, 2.0 * radius, 2.0 * radius)
}

// A ring closes on the scarecrow, and gets there just as the look begins.
pub fn paint_countdown(pen: Pen, at: Point, share: F64) {
  pen.stroke_style = "rgb(226 61 44 / {share})"
  pen.line_width = 0.1
  pen.begin_path()
  pen.arc(at.x, at.y, 0.6 + 3.0 * (1.0 - share), 0, tau)
  pen.stroke()
}

// Crows burst out of the corn when the water finds the scarecrow. `flight` goes from 0 to 1.
pub fn paint_crows(pen: Pen, from: Point, flight: F64) {
  if flight >= 1.0 { return }
  for crow in 0..7 {
    luck = scatter(from, F64(crow))
    pen.save()
    pen.global_alpha = min(1.0, 3.0 * (1.0 - flight))
    pen.translate(from.x, from.y)
    pen.rotate((F64(crow) + 0.6 * luck) * tau / 7.0)
    pen.translate(0, -0.5 - flight * (6.0 + 4.0 * luck))
    pen.scale(0.6 + flight, 0.6 + flight)
    paint_crow(pen, (flight * 40.0 + luck * tau).sin())
    pen.restore()
  }
}

fn paint_crow(pen: Pen, flap: F64) {
  feathers = "#1b1b26"
  for side in [-1.0, 1.0] {
    elbow = (side * 0.22, -0.16)
    tip = (side * (0.46 + 0.12 * flap), 0.06 - 0.12 * flap)
    polygon(pen, feathers, [(0.0, -0.1), elbow, tip, (side * 0.2, 0.06), (0.0, 0.08)])
  }

  polygon(pen, feathers, [
    (0.0, -0.32), (0.06, -0.12), (0.03, 0.1), (0.09, 0.28), (-0.09, 0.28), (-0.03, 0.1),
    (-0.06, -0.12),
  ])
}
