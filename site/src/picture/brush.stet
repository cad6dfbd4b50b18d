// Paints single parts on the canvas, each in the color that she sees it.
import browser
import math { tau }
import ../rules/color { Color }
import ../rules/sight_lines
import ../rules/vector { Vector, up }
import ../rules/lens { Dot, Lens }
import ./blind_spot { BlindSpot }
import ./outlines { outlines_of }
import ./shapes { Part }
import ./sky

pub type Brush {
  pub readonly pen: CanvasRenderingContext2D,
  pub readonly lens: Lens,
  blind_spot: BlindSpot,
}

pub fn Brush.new(pen: CanvasRenderingContext2D, lens: Lens) -> Brush {
  Brush { pen, lens, blind_spot: BlindSpot(lens.eye) }
}

// A part that would be under this many pixels from its middle to its edge is left out.
const smallest_part = 0.6

// Calls to the canvas take most of a frame's time, so this turns down all that it can.
fn Brush.is_worth_painting(self, part: Part) -> Bool {
  eye = @lens.eye
  var slant = 1.0
  if part.form is :face(corners, normal) {
    height = normal.dot(eye.position - corners[0])
    if height <= 0.0 { return false }
    slant = min(1.0, height / max((part.center - eye.position).length() - part.radius, 0.01))
  }

  @lens.may_show(part.center, part.radius)
    and part.radius * slant * @lens.focal >= smallest_part * eye.see(part.center).offset.length()
    and not sight_lines.is_hidden_by_lowest_walls(eye.position, part.center, part.radius)
}

pub fn Brush.paint(self, part: Part) {
  if not @is_worth_painting(part) { return }
  seen = @lens.eye.see(part.center)
  distance = (part.center - @lens.eye.position).length()
  paint = part.paint.mixed(sky.haze, 0.6 * distance / (distance + 220.0))
  match part.form {
    :face(corners, _) => @fill_polygon(corners, paint, part.beat)
    :rod(from, to, width) =>
      @fill_polygon(ribbon(@lens.eye.position, from, to, width), paint, part.beat)
    :letter(glyph, right) => {
      ink = if part.is_as_seen { part.paint } else { paint.shifted(seen.doppler * part.beat) }
      @fill_letter(part, glyph, right, ink)
    }
    :ball => @fill_ball(part, paint.shifted(seen.doppler * part.beat))
    :halo => @fill_halo(part, part.paint.shifted(seen.doppler * part.beat))
  }
}

// A rod is drawn as a strip that's turned to face her. From its very axis there's none to see.
fn ribbon(eye: Vector, from: Vector, to: Vector, width: F64) -> List<Vector> {
  side = (to - from).cross(eye - from).unit() * (width / 2.0)
  if side.length() == 0.0 { return [] }
  [from - side, from + side, to + side, to - side]
}

fn Brush.fill_polygon(self, corners: [Vector], paint: Color, beat: F64) {
  outlines = outlines_of(@lens, @blind_spot, corners)
  area = @area_of(outlines)
  if area.left >= area.right or area.top >= area.bottom { return }

  @pen.begin_path()
  for dots in outlines {
    for i, dot in dots {
      if i == 0 { @pen.move_to(dot.x, dot.y) } else { @pen.line_to(dot.x, dot.y) }
    }
  }

  @load(paint, beat, area)
  @pen.fill()
}

// A ball keeps a round outline at any speed.
fn Brush.fill_ball(self, part: Part, seen: Color) {
  dot = @lens.project(part.center)
  @pen.fill_style = seen.css()
  @pen.begin_path()
  @pen.arc(dot.x, dot.y, part.radius * dot.scale, 0, tau)
  @pen.fill()
}

fn Brush.fill_halo(self, part: Part, seen: Color) {
  dot = @lens.project(part.center)
  radius = part.radius * dot.scale
  glow = @pen.create_radial_gradient(dot.x, dot.y, 0, dot.x, dot.y, radius)
  glow.add_color_stop(0, seen.css_with_alpha(0.6))
  glow.add_color_stop(0.35, seen.css_with_alpha(0.2))
  glow.add_color_stop(1, seen.css_with_alpha(0.0))
  @pen.fill_style = glow
  @pen.fill_rect(dot.x - radius, dot.y - radius, 2.0 * radius, 2.0 * radius)
}

// Letters are set at this many pixels, and then stretched to fit.
const type_size = 64.0
pub const font = "bold 64px Helvetica, Arial, sans-serif"

// A letter is small enough to be slanted and stretched as a whole.
fn Brush.fill_letter(self, part: Part, glyph: Str, right: Vector, seen: Color) {
  if right.turned_right().dot(@lens.eye.position - part.center) <= 0.0 { return }
  step = part.radius / type_size
  dot = @lens.project(part.center)
  across = @lens.project(part.center + right * step)
  down = @lens.project(part.center - up * step)
  if dot.is_on_rim() { return }

  @pen.save()
  @pen.transform(across.x - dot.x, across.y - dot.y, down.x - dot.x, down.y - dot.y, dot.x, dot.y)
  @pen.fill_style = seen.css()
  @pen.fill_text(glyph, 0, type_size * 0.36)
  @pen.restore()
}

// A rectangle of the screen.
pub data Area { left: F64, top: F64, right: F64, bottom: F64 }

pub fn Brush.whole_screen(self) -> Area {
  Area { left: 0.0, top: 0.0, right: @lens.width, bottom: @lens.height }
}

fn Brush.area_of(self, outlines: [List<Dot>]) -> Area {
  var left = @lens.width, top = @lens.height, right = 0.0, bottom = 0.0
  for dots in outlines {
    for dot in dots {
      (left, right) = (min(left, dot.x), max(right, dot.x))
      (top, bottom) = (min(top, dot.y), max(bottom, dot.y))
    }
  }

  Area {
    left: max(left, 0.0),
    top: max(top, 0.0),
    right: min(right, @lens.width),
    bottom: min(bottom, @lens.height),
  }
}

// Loads the pen with a paint, for use within `area`. The shift differs from one side of a large
// face to the other. It goes in rings when she looks along her path, and from side to side while
// her head is turned.
pub fn Brush.load(self, paint: Color, beat: F64, area: Area) {
  (x, y) = (@lens.width / 2.0, @lens.horizon)
  is_in_rings = @lens.eye.velocity.dot(@lens.eye.forward.turned_right()).abs() < 0.05
  nearest = (x.clamp(area.left, area.right) - x).hypot(y.clamp(area.top, area.bottom) - y)
  farthest = max(x - area.left, area.right - x).hypot(max(y - area.top, area.bottom - y))
  (from, to) = if is_in_rings { (x + nearest, x + farthest) } else { (area.left, area.right) }

  spread = (@lens.trace(from, y).doppler / @lens.trace(to, y).doppler).ln().abs()
  if spread < 0.06 {
    middle = @lens.trace((area.left + area.right) / 2.0, (area.top + area.bottom) / 2.0)
    @pen.fill_style = paint.shifted(middle.doppler * beat).css()
    return
  }

  gradient = if is_in_rings {
    @pen.create_radial_gradient(x, y, nearest, x, y, farthest)
  } else {
    @pen.create_linear_gradient(from, 0, to, 0)
  }

  steps = (spread / 0.1).ceil().to_int_clamped(1, 24)
  for step in 0..=steps {
    share = F64(step) / F64(steps)
    doppler = @lens.trace(from + (to - from) * share, y).doppler
    gradient.add_color_stop(share, paint.shifted(doppler * beat).css())
  }

  @pen.fill_style = gradient
}
