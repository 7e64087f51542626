// A double click or tap is one press. Its first half changes what's on the screen, so its second
// half would land on something that nobody aimed at. What catches it depends on what the first did:
//
//   The first half                  The second is ignored            By
//   closed a dialog, or changed     near the first, for half a       the page, in echoes.stet
//   the view or the wheel           second
//   sent the view in                anywhere, until about halfway    the game
//   chose a place that has to wait  anywhere, for a second           the game
//   began a journey                 anywhere, until it's over        the game
//
// Only the page knows of dialogs and buttons, and the game never hears a press that it catches. But
// a second half may be slower than that, or further off, and the page can't tell it from a new
// press. The game can, while it's still busy with the first, and there are three ways that it may
// be. A place that's waiting for the needle hasn't moved the view, a press on the cave chooses no
// place, and a journey goes on after the view has stopped rushing in.
import ../rules/grid { Point }
import ../wheel/shapes { distance }
import ./camera { Camera }
import ./journey { Trip }

const longest_echo_ms = 500.0

// How many pixels from the first half is still about the same place.
const mouse_scatter = 16.0
const finger_scatter = 40.0

// The view is rushing in while it has more than this much of the whole way to go. From the distant
// window that lasts a second, and from a view that's only just pulled back, half of one.
const least_rush = 0.45

// After this long, another press takes the place of one that's waiting.
const seconds_to_choose_again = 1.0

// Whether a press is soon enough after another, and near enough to it, for the page to catch.
pub fn is_within_echo(ms_later: F64, pixel: Point, first_pixel: Point, by_mouse: Bool) -> Bool {
  scatter = if by_mouse { mouse_scatter } else { finger_scatter }
  ms_later < longest_echo_ms and distance(pixel, first_pixel) <= scatter
}

// Whether the game is still so busy with one click or tap that it ignores another.
pub fn is_busy_with_press(trip: Trip, camera: Camera, now: F64) -> Bool {
  match trip {
    :staying => is_rushing_in(camera)
    :chosen(_, chosen_at) => now < chosen_at + seconds_to_choose_again
    :under_way(_) => true
  }
}

// A finger doesn't steer in this time either, since a second tap would steer before it's lifted.
pub fn is_rushing_in(camera: Camera) -> Bool {
  camera.distance - camera.wanted_distance > least_rush
}
