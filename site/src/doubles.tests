// A double click or tap that closes a dialog or changes the view is one press. These are all on
// wheel 7, with the breath at a dead end.
import test_tabs { BrowserTab, css, wait }
import vectors { vec2 }
import ./rules/grid { Point }
import ./visit { heading, hold_up, open_wheel, pull_back, steps_in, take_first_walk }

with test_tabs

const picture = css(".cellar .arch")

fn after_the_walk(width: Int = 1280, height: Int = 800) -> BrowserTab {
  tab = open_wheel(7)
  tab.resize(width, height)
  take_first_walk(tab)
  hold_up(tab, 5s)
  tab
}

fn open_by(tab: BrowserTab, key: Str) {
  tab.press(key)
  wait(500ms)
  expect tab.count(css("dialog")) == 1
}

fn middle_of(tab: BrowserTab, target: Str) -> Point {
  box = tab.bounding_box(target)
  vec2(box.x + box.width / 2.0, box.y + box.height / 2.0)
}

// This presses whatever is there. A test tab only lets it through by way of the dialog on top.
fn press_at(tab: BrowserTab, pixel: Point, by_finger: Bool = false) {
  top = [css("dialog:not(.cellar)"), css("dialog")].first_where(layer => tab.count(layer) == 1)
    else css("main")
  box = tab.bounding_box(top)
  if by_finger {
    tab.finger_down(top, pixel.x - box.x, pixel.y - box.y)
    tab.finger_up()
  } else {
    tab.point_at(top, pixel.x - box.x, pixel.y - box.y)
    tab.pointer_down()
    tab.pointer_up()
  }
}

test "a double click that closes the cellar or the help calls no needle, and a later click does" {
  set_time_limit(5m)
  tab = after_the_walk()
  (key, target) = each(("c", picture), ("?", css("dialog footer button")))
  open_by(tab, key)
  pixel = middle_of(tab, target)
  press_at(tab, pixel)
  wait(200ms)
  press_at(tab, pixel)
  wait(6s)
  expect tab.count(css("dialog")) == 0 and heading(tab) == "Wheel 7 · 2 of 37 chambers open"
  press_at(tab, pixel)
  wait(6s)
  expect heading(tab) == "Wheel 7 · 3 of 37 chambers open"
}

test "on a phone, pulled back, a double tap on the wander's picture only closes the cellar" {
  set_time_limit(5m)
  tab = after_the_walk(390, 800)
  pull_back(tab)
  before = steps_in(tab)
  open_by(tab, "c")
  pixel = middle_of(tab, picture)
  press_at(tab, pixel, by_finger: true)
  wait(200ms)
  press_at(tab, pixel, by_finger: true)
  wait(3s)
  expect tab.count(css("dialog")) == 0 and tab.is_visible("Drift in")
  expect steps_in(tab).size == before.size
}
