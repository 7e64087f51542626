// Makes one press of a double click or tap whose first half closed a dialog or changed the view.
// The second half, its echo, wasn't aimed at whatever has come to lie under it. This is the page's
// share of the job, and play/doubles.stet sets out all of it.
import browser
import vectors { vec2 }
import ./play/doubles { is_within_echo }
import ./rules/grid { Point }

// A press whose target has left the page has closed something, so no dialog needs to say so.
type Deed = changed_view | pressed(target: Node)

data Press { pixel: Point, time_stamp: F64, deed: Deed }

var latest: Press? = none
var is_echo_on_button = false

pub fn pixel_of(event: PointerEvent) -> Point { vec2(event.client_x, event.client_y) }

fn target_of(event: PointerEvent) -> Node? { browser.event_of(event.handle)?.target?.as<Node>() }

pub fn is_echo(event: PointerEvent) -> Bool {
  first = @latest else return false
  if first.deed is :pressed(target) and target.is_connected { return false }
  by_mouse = not event.touch and not event.pen
  is_within_echo(event.time_stamp - first.time_stamp, pixel_of(event), first.pixel, by_mouse)
}

fn note(event: PointerEvent, deed: Deed) {
  @latest = Press { pixel: pixel_of(event), time_stamp: event.time_stamp, deed }
}

pub fn note_change_of_view(event: PointerEvent) { note(event, :changed_view) }

// A press that has just changed the view comes here too, and stays noted as that.
pub fn note_lift(event: PointerEvent) {
  if not is_echo(event) and target_of(event) is some(target) { note(event, :pressed(target)) }
}

// The page doesn't hear a press in a dialog, so a dialog that may lie under another calls this too.
// The canvas deals with its own echoes, since a finger that's one may yet be half of a pinch.
pub fn note_press(event: PointerEvent) {
  @is_echo_on_button = is_echo(event) and target_of(event)?.as<HTMLCanvasElement>() is none
}

// A click that has no count came from a key.
fn swallow_echo(event: MouseEvent) {
  if not @is_echo_on_button or event.detail == 0 { return }
  event.prevent_default()
  event.stop_propagation()
}

// An echo neither presses a button nor gives it the focus.
task keep_echoes_from_buttons {
  window.on_pointerdown(_ => @is_echo_on_button = false, capture: true)
  window.on_mousedown(event => swallow_echo(event), capture: true)
  window.on_click(event => swallow_echo(event), capture: true)
  await until false
}
