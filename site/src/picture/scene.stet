// Puts the picture together for one frame of a round.
import browser
import ../rules/maze { Order }
import ../rules/round { Round, sprouting_time }
import ./corn { Wall }
import ./ground
import ./pen { Pen, center, new_layer, picture_width, progress, stamp_layer, verge }
import ./scarecrow { paint_halo, paint_scarecrow }

// The corn springs up within the look, so it has to be quick. This is in milliseconds.
const springing_time = 130

// It keeps the parts of the picture that are too slow to draw for every frame.
pub type Scene {
  pen: Pen,
  plants: List<Pen>,
  land: Pen,
  grown_corn: Pen,
  walls: List<Wall> = [],
  grown_from: (Order, u32)? = none,
}

pub fn Scene.new(canvas: HTMLCanvasElement) -> Scene {
  land = new_layer()
  ground.paint_land(land)
  Scene { pen: pen.for_picture(canvas), plants: corn.new_sprites(), land, grown_corn: new_layer() }
}

// `breeze` is a clock in seconds, for the things that sway and drift.
pub fn Scene.paint(edit self, round: Round, breeze: F64) {
  if @grown_from != (round.maze.order, round.seed) { @prepare(round) }
  layout = round.maze.layout
  stamp_layer(@pen, @land)
  ground.paint_tracks(@pen, layout)
  paint_halo(@pen, center(layout.scarecrow), 0.95, 0.9)
  @paint_crop(round)
  ground.paint_gateposts(@pen, layout)
  paint_scarecrow(@pen, center(layout.scarecrow), 0.06 * (breeze * 1.7).sin(), 0.0)
}

fn Scene.prepare(edit self, round: Round) {
  @grown_from = (round.maze.order, round.seed)
  @walls = corn.walls(round.maze)
  @grown_corn.clear_rect(-verge, -verge, picture_width, picture_width)
  corn.paint_corn(@grown_corn, @plants, @walls, 1.0)
}

fn Scene.paint_crop(self, round: Round) {
  time = round.time_in_stage
  match round.stage {
    :sprouting => {
      growth = progress(time, 0, sprouting_time)
      corn.paint_shoots(@pen, @plants, center(round.maze.layout.scarecrow), growth)
    }
    :standing if time < springing_time => {
      corn.paint_corn(@pen, @plants, @walls, 0.5 + 0.5 * progress(time, 0, springing_time))
    }
    :standing | :flooding(_) => stamp_layer(@pen, @grown_corn)
    :misted | :spoiled => {}
  }
}
