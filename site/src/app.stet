// A stroll through a town where light is barely faster than a race walker.
import browser
import ./picture/lens { Lens }
import ./picture/painter
import ./picture/scene { Scenery }
import ./rules/eye { Eye, Pose }
import ./rules/walker { Walker }

fn show_town(canvas: HTMLCanvasElement) {
  painter.paint(canvas, Lens(Eye(Pose.of(Walker())), 1280.0, 800.0), Scenery())
}

view Page() {
  <main>
    <canvas
      width="1280"
      height="800"
      role="img"
      aria-label="The town"
      on.mount={show_town(element)}
    ></canvas>
  </main>
}
