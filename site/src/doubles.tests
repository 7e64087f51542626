// A double click or tap that closes a dialog or changes the view is one press. These are all on
// wheel 7.
import random { Rng }
import test_tabs { BrowserTab, css, wait }
import vectors { vec2 }
import ./helpers/cellar { fill_cellar }
import ./helpers/saves { stepless_save }
import ./helpers/visit {
  after_the_walk, canvas, drift_in, heading, hint, open_wheel, pull_back, steps_in, take_first_walk,
}
import ./rules/grid { Point }
import ./wheel/shapes { polar }

with test_tabs

const picture = css(".cellar .arch")

fn open_by(tab: BrowserTab, key: Str) {
  tab.press(key)
  wait(500ms)
  expect tab.count(css("dialog")) == 1
}

fn middle_of(tab: BrowserTab, target: Str) -> Point {
  box = tab.bounding_box(target)
  vec2(box.x + box.width / 2.0, box.y + box.height / 2.0)
}

// This presses whatever is there. A test tab only lets it through by way of the dialog on top.
fn press_at(tab: BrowserTab, pixel: Point, by_finger: Bool = false) {
  top = [css("dialog:not(.cellar)"), css("dialog")].first_where(layer => tab.count(layer) == 1)
    else css("main")
  box = tab.bounding_box(top)
  if by_finger {
    tab.finger_down(top, pixel.x - box.x, pixel.y - box.y)
    tab.finger_up()
  } else {
    tab.point_at(top, pixel.x - box.x, pixel.y - box.y)
    tab.pointer_down()
    tab.pointer_up()
  }
}

test "a double click that closes the cellar or the help calls no needle, and a later click does" {
  set_time_limit(5m)
  tab = after_the_walk()
  (key, target) = each(("c", picture), ("?", css("dialog footer button")))
  open_by(tab, key)
  pixel = middle_of(tab, target)
  press_at(tab, pixel)
  wait(200ms)
  press_at(tab, pixel)
  wait(6s)
  expect tab.count(css("dialog")) == 0 and heading(tab) == "Wheel 7 · 2 of 37 chambers open"
  press_at(tab, pixel)
  wait(6s)
  expect heading(tab) == "Wheel 7 · 3 of 37 chambers open"
}

test "on a phone, pulled back, a double tap on the wander's picture only closes the cellar" {
  set_time_limit(5m)
  tab = after_the_walk(390, 800)
  pull_back(tab)
  before = steps_in(tab)
  open_by(tab, "c")
  pixel = middle_of(tab, picture)
  press_at(tab, pixel, by_finger: true)
  wait(200ms)
  press_at(tab, pixel, by_finger: true)
  wait(3s)
  expect tab.count(css("dialog")) == 0 and tab.is_visible("Drift in")
  expect steps_in(tab).size == before.size
}

// The second press comes within half a second, and the hand may have slipped.
fn press_twice(tab: BrowserTab, pixel: Point, by_finger: Bool, edit rng: Rng) {
  press_at(tab, pixel, by_finger)
  wait(1ms * rng.below(480))
  press_at(tab, pixel + polar(12.0 * rng.float(), 6.3 * rng.float()), by_finger)
  wait(2500ms)
}

const close = css("dialog button", text: "Close")
const cave: Point = vec2(14.0, 14.0)

test "wherever a double press closes a dialog or changes the view, it does that and no more" {
  set_time_limit(10m)
  tab = after_the_walk(700, 500)
  before = steps_in(tab)
  (by_finger, seed) = each((false, 1), (true, 2))
  var rng = random.new(seed)
  for view_button in ["Pull back", "Drift in"] {
    for key in ["c", "?"] {
      for way in 0..(if key == "c" { 4 } else { 2 }) {
        open_by(tab, key)
        if way == 3 { tab.click("Throw away wheel 7") }
        wait(1s)
        pixel = match way {
          0 => middle_of(tab, close)
          1 => vec2(350.0, 486.0)
          2 => middle_of(tab, picture)
          else => middle_of(tab, "Keep it")
        }

        press_twice(tab, pixel, by_finger, edit rng)
        expect tab.count(css("dialog")) == if way == 3 { 1 } else { 0 }
        if way == 3 { tab.press("escape") }
        expect tab.is_visible(view_button) and heading(tab) == "Wheel 7 · 2 of 37 chambers open"
      }
    }

    press_twice(tab, middle_of(tab, view_button), by_finger, edit rng)
    expect not tab.is_visible(view_button)
  }

  // The cave shows after a second, while the view is still on its way out.
  for quarters in 4..8 {
    tab.press("z")
    wait(250ms * quarters)
    press_twice(tab, cave, by_finger, edit rng)
    expect tab.is_visible("Pull back") and heading(tab) == "Wheel 7 · 2 of 37 chambers open"
  }

  expect steps_in(tab) == before
}

test "nor does one that leaves the welcome, or opens another wheel, press what comes next" {
  set_time_limit(5m)
  tab = open_wheel(7)
  tab.store(:unsent, "cellar/1", stepless_save().text())
  (by_finger, seed) = each((false, 1), (true, 2))
  var rng = random.new(seed)
  press_twice(tab, middle_of(tab, "Drift in"), by_finger, edit rng)
  expect tab.is_visible("Pull back") and steps_in(tab) == []

  open_by(tab, "c")
  press_twice(tab, middle_of(tab, picture), by_finger, edit rng)
  expect tab.address() == "/?wheel=1" and tab.is_visible("Drift in")

  press_twice(tab, middle_of(tab, "New wheel"), by_finger, edit rng)
  expect tab.is_visible(css(".welcome"))
}

test "nor does it answer a question that has come up under it, or go on through one" {
  set_time_limit(5m)
  tab = open_wheel(7)
  fill_cellar(tab)
  take_first_walk(tab)
  (by_finger, gap) = each((false, 300ms), (false, 480ms), (true, 480ms))
  var rng = random.new(1)
  open_by(tab, "n")
  leave = middle_of(tab, "Leave it")
  press_twice(tab, middle_of(tab, "Stay in this one"), by_finger, edit rng)
  expect tab.count(css("dialog")) == 0

  // Another wander's picture lies just where "Leave it" will.
  open_by(tab, "c")
  press_at(tab, leave, by_finger)
  wait(gap)
  expect tab.is_visible("Leave it")
  press_at(tab, leave, by_finger)
  wait(3s)
  expect tab.is_visible("Leave it") and heading(tab) == "Wheel 7 · 2 of 37 chambers open"
}

test "a second press still counts if it's somewhere else, or over half a second later" {
  set_time_limit(5m)
  tab = after_the_walk(700, 500)
  open_by(tab, "?")
  (by_finger, is_late) = each((false, true), (false, false), (true, false))
  pixel = middle_of(tab, close)
  press_at(tab, pixel, by_finger)
  wait(if is_late { 550ms } else { 200ms })
  press_at(tab, if is_late { pixel } else { vec2(350.0, 150.0) }, by_finger)
  wait(3s)
  expect heading(tab) == "Wheel 7 · 3 of 37 chambers open"
}

test "both of two quick presses on the close view count" {
  set_time_limit(5m)
  tab = open_wheel(7)
  drift_in(tab, by_key: true)

  // The second press is a finger that stays down, which draws the breath further than a tap would.
  press_at(tab, vec2(640.0, 300.0), by_finger: true)
  wait(200ms)
  tab.finger_down(canvas, 640.0, 280.0)
  wait(5s)
  expect hint(tab) == "A dead end. Click or tap to call the needle."
}
