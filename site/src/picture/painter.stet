// Paints a whole view of the town.
import browser
import ../rules/color { Color }
import ./brush { Area, Brush, font }
import ./ground
import ../rules/lens { Lens }
import ./scene { Scenery }
import ./shapes { Prop }
import ./sky

// Fills the canvas, which may have more pixels than the lens does.
pub fn paint(canvas: HTMLCanvasElement, lens: Lens, scenery: Scenery, sights: [Prop]) {
  pen = canvas.get_context("2d", alpha: false) else return
  pen.reset_transform()
  pen.scale(F64(canvas.width) / lens.width, F64(canvas.height) / lens.height)

  pen.font = font
  pen.text_align = :center

  brush = Brush(pen, lens)
  paint_sky(brush)
  for star in scenery.stars { paint_star(brush, star) }
  paint_prop(brush, scenery.distance)
  brush.load(ground.road, 1.0, Area { ..brush.whole_screen(), top: lens.horizon })
  pen.fill_rect(0, lens.horizon - 1.0, lens.width, lens.height)
  for prop in scenery.ground { paint_prop(brush, prop) }
  for prop in scenery.in_view(lens, sights) { paint_prop(brush, prop) }
}

fn paint_prop(brush: Brush, prop: Prop) {
  for part in prop.parts { brush.paint(part) }
}

fn paint_sky(brush: Brush) {
  small = OffscreenCanvas(sky.columns, sky.rows)
  pen = small.get_context("2d") else return
  pen.put_image_data(
    ImageData(Uint8ClampedArray(sky.pixels(brush.lens)), sky.columns, sky.rows),
    0,
    0,
  )
  brush.pen.draw_image(small, 0, 0, brush.lens.width, brush.lens.horizon)
}

const starlight = Color(0xe8e4ff)

fn paint_star(brush: Brush, star: sky.Star) {
  if not brush.lens.shows(star.position) { return }
  dot = brush.lens.project(star.position)
  brush.pen.fill_style = starlight.shifted(brush.lens.eye.see(star.position).doppler).css()
  brush.pen.fill_rect(dot.x, dot.y, star.size, star.size)
}
