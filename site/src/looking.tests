// Changing how near you look never moves a resting breath. These are all on wheel 7.
import test_tabs { BrowserTab, wait }
import ./visit { breath_in, canvas, open_wheel, saved_steps, steps_in }

with test_tabs

fn close_tab(width: Int = 1280, height: Int = 800) -> BrowserTab {
  tab = open_wheel(7)
  tab.resize(width, height)
  tab.press("z")
  wait(2s)
  tab
}

fn resting_under_mouse() -> BrowserTab {
  tab = close_tab()
  tab.point_at(canvas, 640.0, 500.0)
  wait(6s)
  tab
}

test "pulling back by steps, with the mouse lying still, takes no step" {
  set_time_limit(5m)
  tab = resting_under_mouse()
  before = saved_steps(tab)
  (by_key, count, gap) = each((true, 5, 500ms), (false, 12, 200ms))
  for _ in 0..count {
    if by_key { tab.press("-") } else { tab.scroll_by(canvas, 0.0, 100.0) }
    wait(gap)
  }

  wait(2s)
  expect tab.is_visible("Drift in") and steps_in(tab).size == before.size
}

test "after one step back, the mouse steers once it has really been moved" {
  set_time_limit(5m)
  tab = resting_under_mouse()
  before = saved_steps(tab)
  tab.press("-")
  wait(1s)
  tab.point_at(canvas, 640.0, 508.0)
  wait(2s)
  expect steps_in(tab).size == before.size
  tab.point_at(canvas, 640.0, 20.0)
  wait(4s)
  expect breath_in(tab).y < -150.0
}

test "a pinch whose fingers land a tenth of a second apart leaves the cellar empty" {
  set_time_limit(5m)
  tab = close_tab(390, 800)
  tab.finger_down(canvas, 195.0, 250.0)
  wait(100ms)
  tab.finger_down(canvas, 195.0, 550.0, finger: 2)
  tab.finger_move(canvas, 195.0, 380.0)
  tab.finger_move(canvas, 195.0, 420.0, finger: 2)
  tab.finger_up()
  tab.finger_up(finger: 2)
  wait(10s)
  expect tab.is_visible("Drift in") and steps_in(tab) == []
}

test "a finger that's held alone for a second draws the breath toward it" {
  set_time_limit(5m)
  tab = close_tab(390, 800)
  tab.finger_down(canvas, 195.0, 250.0)
  wait(1s)
  expect breath_in(tab).y < -20.0
}
