// Going to a place by pressing it on the distant window. These are all on wheel 7.
import test_tabs { BrowserTab, css, wait }
import vectors { vec2 }
import ./helpers/saves { finished_save }
import ./helpers/visit {
  after_the_walk, breath_in, canvas, click_at, drift_in, heading, hint, hold_up, is_breath,
  open_wheel, pull_back, reload, stored, tap_at, visit_wheel,
}
import ./play/camera { Camera }
import ./rules/grid { Point }
import ./wheel/shapes { distance }

with test_tabs

const heart: Point = vec2(0.0, 0.0)
const second_hollow: Point = vec2(0.0, -570.0)
const dead_end: Point = vec2(-8.0, -730.0)

fn expect_close_at(tab: BrowserTab, place: Point, open_count: Int = 2) {
  expect distance(breath_in(tab), place) < 10.0 and tab.is_visible("Pull back")
  expect heading(tab) == "Wheel 7 · {open_count} of 37 chambers open"
}

test "a click on the heart goes there, and only a real move of the mouse draws the breath on" {
  set_time_limit(5m)
  tab = after_the_walk()
  pull_back(tab)
  expect hint(tab) == "Click or tap a place in the window to go there."
  click_at(tab, 640.0, 363.0)
  wait(3s)
  expect_close_at(tab, heart)
  expect is_breath(tab.color_at(canvas, 640.0, 400.0))
  tab.point_at(canvas, 642.0, 363.0)
  wait(10s)
  expect_close_at(tab, heart)
  tab.point_at(canvas, 640.0, 20.0)
  wait(2s)
  expect breath_in(tab).y < -150.0
}

test "a hollow that has been gone to blooms, and is where the breath is after a reload" {
  set_time_limit(5m)
  tab = after_the_walk()
  pull_back(tab)
  click_at(tab, 640.0, 220.0)
  wait(2250ms)
  expect_close_at(tab, second_hollow)
  chord = List.filled_by(24, i => 616.0 + 2.0 * F64(i))
  tufts = chord.count(x => tab.color_at(canvas, x, 432.0).b > 170)
  wait(10s)
  expect chord.count(x => tab.color_at(canvas, x, 432.0).b > 170) > tufts + 2
  reload(tab)
  wait(1s)
  drift_in(tab, by_key: true)
  expect_close_at(tab, second_hollow)
  expect is_breath(tab.color_at(canvas, 640.0, 400.0))
}

test "a double click or tap on a glint goes there, and the needle only comes when it's called" {
  set_time_limit(5m)
  tab = after_the_walk()
  pull_back(tab)
  click_at(tab, 640.0, 363.0)
  wait(3s)
  pull_back(tab)
  by_finger = each(false, true)
  for _ in 0..2 {
    if by_finger { tap_at(tab, 638.0, 180.0) } else { click_at(tab, 638.0, 180.0) }
    wait(250ms)
  }

  wait(2500ms)
  expect hint(tab) == "A dead end. Click or tap to call the needle."
  wait(10s)
  expect_close_at(tab, dead_end)
  tab.press("p")
  wait(5s)
  expect_close_at(tab, dead_end, open_count: 3)
}

test "the cave, the rind, the button, the keys and a scroll all drift in to where the breath is" {
  set_time_limit(10m)
  tab = after_the_walk()
  pull_back(tab)
  for way in 0..7 {
    // The mouse is left lying where it would draw the breath back down the crack.
    tab.point_at(canvas, 640.0, 600.0)
    match way {
      0 => tap_at(tab, 100.0, 400.0)
      1 => tap_at(tab, 640.0, 50.0)
      2 => click_at(tab, 640.0, 780.0)
      3 => tab.click("Drift in")
      4 => tab.press("z")
      5 => for _ in 0..2 { tab.press("+") }
      else => for _ in 0..8 { tab.scroll_by(canvas, 0.0, -200.0) }
    }

    wait(3s)
    expect_close_at(tab, dead_end)
    tab.press("z")
    wait(2s)
  }
}

test "on a phone, a pinch over a hollow leaves the breath where it is, and a tap goes there" {
  set_time_limit(5m)
  tab = after_the_walk()
  pull_back(tab)
  tab.resize(390, 800)
  wait(250ms)
  hollow = Camera {}.frame(vec2(390.0, 800.0)).to_screen(heart)
  tab.finger_down(canvas, hollow.x, hollow.y)
  tab.finger_down(canvas, hollow.x + 30.0, hollow.y, finger: 2)
  tab.finger_move(canvas, hollow.x + 180.0, hollow.y, finger: 2)
  tab.finger_up(finger: 2)
  tab.finger_up()
  wait(3s)
  expect_close_at(tab, dead_end)

  pull_back(tab)
  tap_at(tab, hollow.x, hollow.y)
  wait(3s)
  expect_close_at(tab, heart)
  expect is_breath(tab.color_at(canvas, 195.0, 400.0))
}

test "a tap on the welcome only drifts in, and leaves the cellar empty" {
  set_time_limit(2m)
  tab = open_wheel(7)
  tap_at(tab, 640.0, 320.0)
  wait(13s)
  expect is_breath(tab.color_at(canvas, 640.0, 400.0)) and stored(tab, 7) is none
}

test "in a finished wheel, the very bottom is under three seconds from the very top" {
  set_time_limit(5m)
  tab = open_wheel(2)
  tab.store(:unsent, "cellar/7", finished_save().text())
  visit_wheel(tab, 7)
  wait(1s)
  click_at(tab, 640.0, 84.0)
  wait(3s)
  expect_close_at(tab, vec2(0.0, -1115.0), open_count: 37)
  pull_back(tab)
  click_at(tab, 640.0, 642.0)
  wait(3s)
  expect_close_at(tab, vec2(0.0, 1115.0), open_count: 37)
  expect is_breath(tab.color_at(canvas, 640.0, 400.0))
}

test "keys that were down before the press don't steer after it, and a new one does" {
  set_time_limit(5m)
  tab = after_the_walk()
  pull_back(tab)
  for key in ["left", "up"] { tab.key_down(key) }
  click_at(tab, 640.0, 363.0)
  wait(3s)
  tab.key_repeat("up")
  tab.key_up("left")
  wait(2s)
  expect_close_at(tab, heart)
  tab.key_up("up")
  hold_up(tab, 2s)
  expect breath_in(tab).y < -150.0
}

test "a tab that has stopped goes nowhere" {
  set_time_limit(5m)
  tab = after_the_walk()
  pull_back(tab)
  other = open_wheel(7)
  expect tab.is_visible("This wander has stopped")
  other.close()
  color = tab.color_at(canvas, 640.0, 600.0)
  click_at(tab, 640.0, 220.0)
  wait(3s)
  expect tab.color_at(canvas, 640.0, 600.0) == color
  tab.click("Take it back")
  wait(1s)
  tab.press("z")
  wait(3s)
  expect_close_at(tab, dead_end)
}
