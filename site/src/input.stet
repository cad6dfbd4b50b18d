// The keys that are held down, and the pointer that drags the view round.
import ./rules/pilot { Input }
import ./rules/walker { sharpest_turn }

type Motion = faster | slower | left | right

// Keys go by their place on the keyboard, so that W, A, S and D suit any layout.
table motion_of(code: Str) -> Motion? {
  "ArrowUp" or "KeyW"    => :faster
  "ArrowDown" or "KeyS"  => :slower
  "ArrowLeft" or "KeyA"  => :left
  "ArrowRight" or "KeyD" => :right
  else                   => none
}

// A key turns her 90 degrees a second, and a drag across the whole view turns her 150.
const key_turn = 360
const drag_turn = 150_000.0

var held_keys = Set<Text>()

// The pointer that's dragging, where it last was, and how much of its turn she has still to make.
data Drag { pointer: Int, x: F64 }

var drag: Drag? = none
var turn_owed = 0

pub fn press_key(event: KeyEvent) {
  if event.ctrl or event.meta or event.alt or motion_of(event.code) is none { return }
  event.prevent_default()
  if not event.repeat { @held_keys.add(event.code) }
}

pub fn release_key(event: KeyEvent) { _ = @held_keys.swap_remove(event.code) }

pub fn is_down(code: Str) -> Bool { @held_keys.has(code) }

pub fn start_drag(event: PointerEvent) {
  if event.button == 0 { @drag = Drag { pointer: event.id, x: event.x } }
}

pub fn move_drag(event: PointerEvent) {
  last = @drag else return
  if last.pointer != event.id { return }
  @turn_owed += ((event.x - last.x) / event.width * drag_turn).to_int_clamped(-180_000, 180_000)
  @drag = Drag { pointer: event.id, x: event.x }
}

pub fn end_drag(event: PointerEvent) {
  if @drag?.pointer == event.id { @drag = none }
}

pub fn let_go() {
  @held_keys = Set<Text>()
  @drag = none
  @turn_owed = 0
}

pub fn let_go_of_throttle() {
  @held_keys.retain(code => motion_of(code) is not some(:faster | :slower))
}

// A key that's let go in another window is never reported.
task let_go_on_blur {
  loop {
    await Window.wait_for(["blur"])
    let_go()
  }
}

fn is_held(motion: Motion) -> Bool { @held_keys.any(code => motion_of(code) == motion) }

// What the controls ask of the next tick.
pub fn next() -> Input {
  if is_held(:left) { @turn_owed -= key_turn }
  if is_held(:right) { @turn_owed += key_turn }
  turn = @turn_owed.clamp(-sharpest_turn, sharpest_turn)
  @turn_owed -= turn
  Input {
    throttle: if is_held(:slower) { :slower } else if is_held(:faster) { :faster } else { :steady },
    turn,
  }
}
