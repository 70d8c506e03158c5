// Puts the picture together for one frame of a round.
import browser
import math { tau }
import ../rules/maze { Order }
import ../rules/round { Round, clearing_time, sprouting_time }
import ./corn { Wall }
import ./ground
import ./mist { Mist }
import ./pen { Pen, center, new_layer, progress, stamp_layer, wipe }
import ./scarecrow { paint_countdown, paint_crows, paint_halo, paint_scarecrow }
import ./water

// The corn springs up and the mist falls within the look, so both are quick. These are
// milliseconds.
const springing_time = 130
const misting_time = 110

// It keeps the parts of the picture that are too slow to draw for every frame.
pub type Scene {
  pen: Pen,
  plants: List<Pen>,
  mist: Mist,
  land: Pen,
  grown_corn: Pen,
  walls: List<Wall> = [],
  grown_from: (Order, u32)? = none,
}

pub fn Scene.new(canvas: HTMLCanvasElement) -> Scene {
  land = new_layer()
  ground.paint_land(land)
  Scene {
    pen: pen.for_picture(canvas),
    plants: corn.new_sprites(),
    mist: Mist(),
    land,
    grown_corn: new_layer(),
  }
}

// `breeze` is a clock in seconds, for the things that sway and drift.
pub fn Scene.paint(edit self, round: Round, breeze: F64) {
  if @grown_from != (round.maze.order, round.seed) { @prepare(round) }
  layout = round.maze.layout
  stamp_layer(@pen, @land)
  ground.paint_tracks(@pen, layout)
  if round.stage is :flooding(gate) {
    water.paint_water(@pen, round.maze, gate, round.time_in_stage, breeze)
  }

  paint_halo(@pen, center(layout.scarecrow), 0.95, 0.9)
  @paint_crop(round)
  @mist.paint(@pen, mist_thickness(round), breeze)
  ground.paint_gateposts(@pen, layout)
  @paint_outcome(round, breeze)
}

fn mist_thickness(round: Round) -> F64 {
  look = round.look else return 0.0
  match round.stage {
    :sprouting => 0.0
    :standing => progress(round.time_in_stage, look - misting_time, misting_time)
    :misted | :spoiled => 1.0
    :flooding(_) => 1.0 - progress(round.time_in_stage, 0, clearing_time)
  }
}

// The scarecrow jumps for a right answer, and slumps for a wrong one.
fn Scene.paint_outcome(self, round: Round, breeze: F64) {
  (at, sway) = (center(round.maze.layout.scarecrow), 0.06 * (breeze * 1.7).sin())
  verdict = round.verdict() else return paint_scarecrow(@pen, at, sway, 0.0)
  if verdict.is_right {
    water.paint_route(@pen, round.maze, "#ffffff", verdict.age)
    hop = 0.4 * (progress(verdict.age, 0, 700) * tau).sin().abs()
    paint_scarecrow(@pen, at, 2.0 * sway, hop)
    paint_crows(@pen, at, progress(verdict.age, 0, 1400))
  } else {
    water.paint_route(@pen, round.maze, "#b4321f", verdict.age)
    paint_scarecrow(@pen, at, 0.3 * progress(verdict.age, 0, 300), 0.0)
  }
}

fn Scene.prepare(edit self, round: Round) {
  @grown_from = (round.maze.order, round.seed)
  @walls = corn.walls(round.maze)
  wipe(@grown_corn)
  corn.paint_corn(@grown_corn, @plants, @walls, 1.0)
}

fn Scene.paint_crop(self, round: Round) {
  time = round.time_in_stage
  match round.stage {
    :sprouting => {
      growth = progress(time, 0, sprouting_time)
      scarecrow = center(round.maze.layout.scarecrow)
      corn.paint_shoots(@pen, @plants, scarecrow, growth)
      paint_countdown(@pen, scarecrow, growth)
    }
    :standing if time < springing_time => {
      corn.paint_corn(@pen, @plants, @walls, 0.5 + 0.5 * progress(time, 0, springing_time))
    }
    :standing | :flooding(_) => stamp_layer(@pen, @grown_corn)
    :misted | :spoiled => {}
  }
}
