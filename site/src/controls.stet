// Turns the mouse, fingers and held keys into requests to the game.
import browser
import vectors { vec2 }
import extra/gestures
import ./echoes { is_echo, pixel_of }
import ./play/helm { Aim }
import ./rules/grid { Point }
import ./session

// Keys go by their places, so that W, A, S and D suit any layout.
table heading_of(code: Str) -> Point? {
  "ArrowUp" or "KeyW"    => vec2(0.0, -1.0)
  "ArrowDown" or "KeyS"  => vec2(0.0, 1.0)
  "ArrowLeft" or "KeyA"  => vec2(-1.0, 0.0)
  "ArrowRight" or "KeyD" => vec2(1.0, 0.0)
  else                   => none
}

// A finger that's down for longer than this is being held to drift.
const longest_tap_ms = 500.0

// A second finger that lands within this long of the first makes it a pinch from the start.
const time_to_join = 150ms

// What the fingers that are down are doing. One that's `waiting` may yet be joined.
type Touch = idle | waiting(Point) | steering | pinching

var fingers = gestures.Pointers.new()
var touched_at = 0.0
var touch = Touch.idle
var held_keys = Map<Text, Point>()

fn steer(aim: Aim) {
  if @held_keys.is_empty() { session.ask(:aim(aim)) }
}

action wait_to_be_joined() {
  restart if running

  await sleep(time_to_join)
  stop_waiting()
}

fn stop_waiting() {
  :waiting(pixel) = @touch else return
  @touch = :steering
  steer(:finger(pixel))
}

pub fn press(event: PointerEvent) {
  if event.touch {
    touch_down(event)
  } else if is_echo(event) {
    session.ask(:rest_mouse(pixel_of(event)))
  } else if event.button == 0 {
    press_cheese(event)
  }
}

fn touch_down(event: PointerEvent) {
  @fingers.press(event)
  @touched_at = event.time_stamp
  if @fingers.count() > 1 {
    @touch = :pinching
    session.ask(:aim(:nowhere))
  } else if is_echo(event) {
    @touch = :idle
  } else {
    @touch = :waiting(pixel_of(event))
    wait_to_be_joined()
  }
}

// Any press on the distant window leads in to the close view.
fn press_cheese(event: PointerEvent) {
  if session.latest.is_pulled_back { echoes.note_change_of_view(event) }
  session.ask(if event.touch { :tap(pixel_of(event)) } else { :click(pixel_of(event)) })
}

pub fn move(event: PointerEvent) {
  pixel = pixel_of(event)
  if event.touch {
    motion = @fingers.move(event)
    match @touch {
      :idle => {}
      :waiting(_) => @touch = :waiting(pixel)
      :steering => steer(:finger(pixel))
      :pinching => zoom(motion?.scale else 1.0)
    }
  } else if is_echo(event) {
    session.ask(:rest_mouse(pixel))
  } else {
    steer(:mouse(pixel))
  }
}

pub fn lift(event: PointerEvent) {
  if not event.touch { return }
  is_tap = @fingers.lift(event) and event.time_stamp - @touched_at <= longest_tap_ms
  stop_waiting()
  if @touch != :steering { return }
  @touch = :idle
  session.ask(:let_go)
  if is_tap { press_cheese(event) }
}

pub fn cancel(event: PointerEvent) {
  @fingers.cancel(event)
  if @touch != :pinching { @touch = :idle }
  session.ask(:aim(:nowhere))
}

// A finger leaves whenever it's lifted, and the breath should still go to where it was.
pub fn leave(event: PointerEvent) {
  if not event.touch and @held_keys.is_empty() { session.ask(:aim(:nowhere)) }
}

// A zoom lays the mouse still wherever it is, which a game can't know. The mouse may be over a
// button, or have moved while a key was held, or before this wheel was opened.
var mouse_pixel: Point? = none

task follow_mouse {
  window.on_pointerover(event => note_mouse(event))
  window.on_pointermove(event => note_mouse(event))
  await until false
}

fn note_mouse(event: browser.PointerEvent) {
  if event.pointer_type != "touch" { @mouse_pixel = vec2(event.client_x, event.client_y) }
}

pub fn zoom(factor: F64) {
  if @mouse_pixel is some(pixel) { session.ask(:rest_mouse(pixel)) }
  session.ask(:zoom(factor))
}

pub fn scroll(event: PointerEvent) {
  event.prevent_default()
  zoom(gestures.wheel(event, always_zooms: true).scale)
}

pub fn key_down(event: KeyEvent) {
  heading = heading_of(event.code) else return
  if event.ctrl or event.meta or event.alt { return }
  event.prevent_default()
  @held_keys[event.code] = heading
  session.ask(
    if event.repeat { :keep_heading(held_heading()) } else { :aim(:heading(held_heading())) }
  )
}

pub fn key_up(event: KeyEvent) {
  if @held_keys.swap_remove(event.code) is not none { session.ask(:keep_heading(held_heading())) }
}

fn held_heading() -> Point {
  var sum = vec2(0.0, 0.0)
  for _, heading in @held_keys { sum += heading }
  sum
}

// A key that's let go in another window is never reported.
task release_keys {
  loop {
    await Window.wait_for(["blur"])
    @held_keys.clear()
    session.ask(:keep_heading(held_heading()))
  }
}
