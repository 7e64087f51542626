// Turns the mouse, fingers and held keys into requests to the game.
import vectors { vec2 }
import extra/gestures
import ./rules/grid { Point }
import ./session

// Keys go by their places, so that W, A, S and D suit any layout.
table heading_of(code: Str) -> Point? {
  "ArrowUp" or "KeyW"    => vec2(0.0, -1.0)
  "ArrowDown" or "KeyS"  => vec2(0.0, 1.0)
  "ArrowLeft" or "KeyA"  => vec2(-1.0, 0.0)
  "ArrowRight" or "KeyD" => vec2(1.0, 0.0)
  else                   => none
}

// A finger that's down for longer than this is being held to drift.
const longest_tap_ms = 500.0

var fingers = gestures.Pointers.new()
var touched_at = 0.0
var is_pinching = false
var held_keys = Map<Text, Point>()

fn aim_at(event: PointerEvent) {
  if not @held_keys.is_empty() { return }
  pixel = vec2(event.x, event.y)
  session.ask(:aim(if event.touch { :finger(pixel) } else { :pixel(pixel) }))
}

pub fn press(event: PointerEvent) {
  if event.touch {
    @fingers.press(event)
    @touched_at = event.time_stamp
    @is_pinching = @fingers.count() > 1
    if @is_pinching { session.ask(:aim(:nowhere)) } else { aim_at(event) }
  } else if event.button == 0 {
    session.ask(:click(vec2(event.x, event.y)))
  }
}

pub fn move(event: PointerEvent) {
  motion = @fingers.move(event)
  if event.touch and @is_pinching {
    session.ask(:zoom(motion?.scale else 1.0))
  } else {
    aim_at(event)
  }
}

pub fn lift(event: PointerEvent) {
  if not event.touch { return }
  session.ask(:let_go)
  if @fingers.lift(event) and event.time_stamp - @touched_at <= longest_tap_ms {
    session.ask(:tap(vec2(event.x, event.y)))
  }
}

pub fn cancel(event: PointerEvent) {
  @fingers.cancel(event)
  session.ask(:aim(:nowhere))
}

// A finger leaves whenever it's lifted, and the breath should still go to where it was.
pub fn leave(event: PointerEvent) {
  if not event.touch and @held_keys.is_empty() { session.ask(:aim(:nowhere)) }
}

pub fn scroll(event: PointerEvent) {
  event.prevent_default()
  session.ask(:zoom(gestures.wheel(event, always_zooms: true).scale))
}

pub fn key_down(event: KeyEvent) {
  heading = heading_of(event.code) else return
  if event.ctrl or event.meta or event.alt { return }
  event.prevent_default()
  @held_keys[event.code] = heading
  session.ask(
    if event.repeat { :keep_heading(held_heading()) } else { :aim(:heading(held_heading())) }
  )
}

pub fn key_up(event: KeyEvent) {
  if @held_keys.swap_remove(event.code) is not none { session.ask(:keep_heading(held_heading())) }
}

fn held_heading() -> Point {
  var sum = vec2(0.0, 0.0)
  for _, heading in @held_keys { sum += heading }
  sum
}

// A key that's let go in another window is never reported.
task release_keys {
  loop {
    await Window.wait_for(["blur"])
    @held_keys.clear()
    session.ask(:keep_heading(held_heading()))
  }
}
