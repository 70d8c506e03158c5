// The mist. When it's thick, the maze isn't drawn under it at all, so nothing can show through.
import browser
import ./pen {
  Pen, Point, field_width, new_blurry_layer, new_sprite, scatter, stamp, stamp_layer, wipe,
}

const billows_across = 8

// The bank is put together on a coarse layer, which is quicker and softens it too.
pub type Mist { bank: Pen, light: Pen, shade: Pen }

pub fn Mist.new() -> Mist {
  Mist { bank: new_blurry_layer(), light: new_puff("240 243 240"), shade: new_puff("143 166 184") }
}

fn new_puff(color: Str) -> Pen {
  pen = new_sprite(2.0)
  fade = pen.create_radial_gradient(0, 0, 0, 0, 0, 1)
  for (distance, strength) in [(0.0, 0.9), (0.4, 0.7), (0.72, 0.2), (1.0, 0.0)] {
    fade.add_color_stop(distance, "rgb({color} / {strength})")
  }

  pen.fill_style = fade
  pen.fill_rect(-1, -1, 2, 2)
  pen
}

// `thickness` goes from 0 to 1.
pub fn Mist.paint(self, pen: Pen, thickness: F64, breeze: F64) {
  if thickness == 0.0 { return }
  wipe(@bank)
  @paint_blanket()
  for i in 0..billows_across * billows_across {
    spacing = field_width / F64(billows_across - 1)
    home = Point { x: F64(i % billows_across) * spacing, y: F64(i / billows_across) * spacing }
    @paint_billow(home, breeze)
  }

  pen.global_alpha = thickness
  stamp_layer(pen, @bank)
  pen.global_alpha = 1.0
}

// This is solid over the field, and thins out across the verge.
fn Mist.paint_blanket(self) {
  @bank.fill_style = "#c9d5dc"
  for ring in 0..12 {
    reach = 0.1 + 0.09 * F64(ring)
    @bank.global_alpha = if ring == 0 { 1.0 } else { 0.36 - 0.03 * F64(ring) }
    @bank.begin_path()
    @bank.round_rect(
      -reach,
      -reach,
      field_width + 2.0 * reach,
      field_width + 2.0 * reach,
      0.3 + reach,
    )
    @bank.fill()
  }
}

// A billow drifts about its home, and is lit from the top left.
fn Mist.paint_billow(self, home: Point, breeze: F64) {
  x = home.x + 0.7 * (breeze * 0.5 + 20.0 * scatter(home, 1.0)).sin()
  y = home.y + 0.5 * (breeze * 0.37 + 20.0 * scatter(home, 2.0)).cos()
  width = 3.0 + 2.4 * scatter(home, 3.0)
  @bank.global_alpha = 0.38
  stamp(@bank, @shade, Point { x: x + 0.3, y: y + 0.55 }, width)
  @bank.global_alpha = 0.7
  stamp(@bank, @light, Point { x, y }, width * 0.9)
}
