// The view of the town, which fills the window.
import browser
import ../input
import ../picture/painter
import ../picture/sights
import ../stroll

pub view Street() {
  <canvas
    id="street"
    role="img"
    aria-label="The town, as you see it"
    on.mount={await animate(element)}
    on.pointerdown={input.start_drag(event)}
    on.pointermove={input.move_drag(event)}
    on.pointerup={input.end_drag(event)}
    on.pointercancel={input.end_drag(event)}
  ></canvas>
}

fn animate(canvas: HTMLCanvasElement) {
  var last_frame = await Window.next_frame()
  loop {
    // Nothing moves behind a dialog, so the picture only needs painting there if it has been wiped.
    if fit_to_window(canvas) or stroll.overlay is none {
      painter.paint(
        canvas,
        stroll.lens,
        stroll.scenery,
        sights.all(stroll.shown.sights, stroll.lens.eye),
      )
    }

    now = await Window.next_frame()
    stroll.advance(now - last_frame)
    last_frame = now
  }
}

// A picture with more pixels than this costs frames, and looks little better.
const most_pixels = 3e6

// Returns true if it had to resize the canvas, which wipes it.
fn fit_to_window(canvas: HTMLCanvasElement) -> Bool {
  (width, height) = (stroll.lens.width, stroll.lens.height)
  density = min(window.device_pixel_ratio, (most_pixels / (width * height)).sqrt())
  size = ((width * density).to_int_clamped(1, 8192), (height * density).to_int_clamped(1, 8192))
  if size == (canvas.width, canvas.height) { return false }
  canvas.width = size.0
  canvas.height = size.1
  true
}
