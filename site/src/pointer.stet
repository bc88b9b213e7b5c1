// The mouse and fingers in the chamber. There's one hand, so while a pointer is down any other is
// ignored.
import shading { Vec2, vec2 }
import ./chamber
import ./changes
import ./session

// The id of the pointer that's down.
var pressed: Int? = none

// This is true from a press of a ladder's key until a pointer moves.
pub var is_set_aside = false

pub fn is_down() -> Bool { @pressed is not none }
pub fn set_aside() { @is_set_aside = true }

pub fn press(event: PointerEvent) {
  if event.button != 0 or is_ignored(event) { return }
  @pressed = event.id
  changes.begin_press()
  session.press(place_of(event))
}

pub fn move(event: PointerEvent) {
  @is_set_aside = false
  if not is_ignored(event) { session.move(place_of(event)) }
}

pub fn release(event: PointerEvent) {
  if @pressed != event.id { return }
  @pressed = none
  session.release()
  changes.end_press()
}

pub fn leave(event: PointerEvent) {
  if not is_ignored(event) { session.leave() }
}

fn is_ignored(event: PointerEvent) -> Bool { @pressed is some(id) and id != event.id }

fn place_of(event: PointerEvent) -> Vec2 {
  canvas = vec2(F32(event.width), F32(event.height)).max(vec2(1, 1))
  camera = chamber.camera(canvas)
  camera.top_left + vec2(F32(event.x), F32(event.y)) / canvas * camera.size
}
