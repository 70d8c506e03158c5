// The canvas that the field is drawn on.
import browser
import icons { Icon }
import ./picture/pen { outside, picture_pixels, picture_width, verge }
import ./picture/scene { Scene }
import ./play
import ./rules/field { Side }
import ./rules/round
import ./words { gate_name }

fn animate(canvas: HTMLCanvasElement) {
  document.on_visibilitychange(_ => play.interrupt())

  var scene = Scene(canvas)
  is_still = Window.matches_media("(prefers-reduced-motion: reduce)")
  var last_frame = (await Window.next_frame()).round()
  loop {
    now = (await Window.next_frame()).round()
    play.advance(u32((now - last_frame).to_int_clamped(0, u32.max_value())))
    last_frame = now
    scene.paint(play.round, if is_still { 0.0 } else { now / 1000.0 })
  }
}

table description(stage: round.Stage) -> Str {
  :sprouting          => "A field of shoots"
  :standing           => "A corn maze"
  :misted or :spoiled => "A field under mist"
  :flooding(_)        => "A corn maze with water in it"
}

pub view Stage() {
  var canvases_lost = 0

  // When the browser's graphics are reset, it wipes the scene's pens and layers too. A new canvas
  // gets a new scene.
  fn replace_canvas() {
    play.interrupt()
    @canvases_lost += 1
  }

  <div class="stage">
    <canvas
      key={@canvases_lost}
      width={picture_pixels}
      height={picture_pixels}
      role="img"
      aria-label={description(play.round.stage)}
      on.mount={
        element.on_contextlost(_ => replace_canvas())
        await animate(element)
      }
    ></canvas>
    for gate in Side.all { <Gate gate={gate}/> }

    // This saves the pointer a trip to the button between mazes.
    if play.can_go_on {
      <div class="go-on" role="presentation" on.click={play.go_on()}></div>
    }
  </div>
}

// A gate's button shows the arrow key that opens it.
view Gate(gate: Side) {
  live at = outside(play.round.maze.layout, gate, 0.9)
  live is_right = if play.verdict is some(verdict) and verdict.gate == gate {
    some(verdict.is_right)
  } else {
    none
  }

  <button
    class="plain gate"
    class.opened={play.round.stage == :flooding(gate)}
    class.right={@is_right == true}
    class.wrong={@is_right == false}
    style.left="{percent(@at.x)}%"
    style.top="{percent(@at.y)}%"
    aria-label="{gate_name(gate)} gate"
    disabled={not play.round.can_open_gate()}
    on.click={play.open(gate)}
  >
    match (@is_right, gate) {
      (some(true), _) => <Icon name={icons.check}/>
      (some(false), _) => <Icon name={icons.x}/>
      (none, :north) => <Icon name={icons.arrow_up}/>
      (none, :east) => <Icon name={icons.arrow_right}/>
      (none, :south) => <Icon name={icons.arrow_down}/>
      (none, :west) => <Icon name={icons.arrow_left}/>
    }
  </button>
}

fn percent(position: F64) -> F64 { 100.0 * (position + verge) / picture_width }
