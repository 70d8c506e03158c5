// The canvas that the field is drawn on.
import browser
import ./picture/pen { picture_pixels }
import ./picture/scene { Scene }
import ./play

fn animate(canvas: HTMLCanvasElement) {
  var scene = Scene(canvas)
  var last_frame = (await Window.next_frame()).round()
  loop {
    now = (await Window.next_frame()).round()
    play.advance(u32((now - last_frame).to_int_clamped(0, u32.max_value())))
    last_frame = now
    scene.paint(play.round, now / 1000.0)
  }
}

pub view Stage() {
  <div class="stage">
    <canvas
      width={picture_pixels}
      height={picture_pixels}
      role="img"
      aria-label="A corn maze"
      on.mount={await animate(element)}
    ></canvas>
  </div>
}
