// Changing how near you look never moves a resting breath. These are all on wheel 7.
import random { Rng }
import test_tabs { BrowserTab, wait }
import ./helpers/visit { breath_in, canvas, drift_in, hold_up, open_wheel, saved_steps, steps_in }

with test_tabs

fn resting_under_mouse() -> BrowserTab {
  tab = open_wheel(7)
  drift_in(tab, by_key: true)
  tab.point_at(canvas, 640.0, 500.0)
  wait(6s)
  tab
}

test "pulling back by steps, with the mouse lying still, takes no step" {
  set_time_limit(5m)
  tab = resting_under_mouse()
  before = saved_steps(tab)
  (by_key, count, gap) = each((true, 5, 500ms), (false, 12, 200ms))
  for _ in 0..count {
    if by_key { tab.press("-") } else { tab.scroll_by(canvas, 0.0, 100.0) }
    wait(gap)
  }

  wait(2s)
  expect tab.is_visible("Drift in") and steps_in(tab).size == before.size
}

test "after one step back, the mouse steers once it has really been moved" {
  set_time_limit(5m)
  tab = resting_under_mouse()
  before = saved_steps(tab)
  tab.press("-")
  wait(1s)
  tab.point_at(canvas, 640.0, 508.0)
  wait(2s)
  expect steps_in(tab).size == before.size
  tab.point_at(canvas, 640.0, 20.0)
  wait(4s)
  expect breath_in(tab).y < -150.0
}

test "a pinch whose fingers land a tenth of a second apart leaves the cellar empty" {
  set_time_limit(5m)
  tab = open_wheel(7)
  tab.resize(390, 800)
  drift_in(tab, by_key: true)
  tab.finger_down(canvas, 195.0, 250.0)
  wait(100ms)
  tab.finger_down(canvas, 195.0, 550.0, finger: 2)
  tab.finger_move(canvas, 195.0, 380.0)
  tab.finger_move(canvas, 195.0, 420.0, finger: 2)
  tab.finger_up()
  tab.finger_up(finger: 2)
  wait(10s)
  expect tab.is_visible("Drift in") and steps_in(tab) == []
}

test "a finger that's held alone for a second draws the breath toward it" {
  set_time_limit(5m)
  tab = open_wheel(7)
  tab.resize(390, 800)
  drift_in(tab, by_key: true)
  tab.finger_down(canvas, 195.0, 250.0)
  wait(1s)
  expect breath_in(tab).y < -20.0
}

// The fingers land up to 0.15 seconds apart, and the first may slide meanwhile.
fn pinch(tab: BrowserTab, edit rng: Rng) {
  x = 100.0 + 450.0 * rng.float()
  tab.finger_down(canvas, x, 100.0)
  if rng.chance(0.5) { tab.finger_move(canvas, x, 120.0) }
  wait(1ms * rng.below(150))
  tab.finger_down(canvas, x, 250.0, finger: 2)
  tab.finger_move(canvas, x, 180.0 + 150.0 * rng.float(), finger: 2)
  for finger in if rng.chance(0.5) { [1, 2] } else { [2, 1] } {
    tab.finger_up(finger: finger)
    wait(1ms * rng.below(400))
  }
}

test "no mix of keys, scrolls, pinches and nudges of the mouse moves a resting breath" {
  set_time_limit(10m)
  tab = open_wheel(7)
  tab.resize(700, 400)
  drift_in(tab, by_key: true)
  tab.point_at(canvas, 350.0, 250.0)

  // After a key has steered, the game has no aim from the mouse to tell it where that lies.
  if each(false, true) { hold_up(tab, 1s) }
  wait(6s)
  before = saved_steps(tab)
  var rng = random.new(before.size)
  for _ in 0..20 {
    match rng.below(4) {
      0 => pinch(tab, edit rng)
      1 => tab.press("-")
      2 => tab.press("+")
      else => tab.scroll_by(canvas, 0.0, 600.0 * rng.float() - 400.0)
    }

    wait(1ms * rng.below(500))
    tab.point_at(canvas, 348.0 + 4.0 * rng.float(), 248.0 + 4.0 * rng.float())
    wait(250ms)
  }

  expect not before.is_empty() and steps_in(tab) == before
}
