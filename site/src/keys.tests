// What the keys do on wheel 7. test/odd_input.py has the cases that a test tab can't make.
import test_tabs { BrowserTab, wait }
import ./helpers/visit {
  after_the_walk, breath_in, canvas, drift_in, heading, hint, hold_up, open_wheel, saved_steps,
  steps_in, stored,
}

with test_tabs

// The breath has lain in the heart since Z was pressed, three seconds ago.
fn at_rest_in_heart() -> BrowserTab {
  tab = open_wheel(7)
  drift_in(tab, by_key: true)
  wait(1s)
  tab
}

test "Enter calls the needle" {
  set_time_limit(5m)
  tab = after_the_walk(by_key: true)
  expect heading(tab) == "Wheel 7 · 2 of 37 chambers open"
  tab.press("enter")
  wait(6s)
  expect heading(tab) == "Wheel 7 · 3 of 37 chambers open"
}

test "an arrow key doesn't steer with Ctrl, Alt or Meta, and does with Shift" {
  set_time_limit(5m)
  tab = at_rest_in_heart()
  for modifier in ["ctrl", "alt", "meta", "shift"] {
    expect steps_in(tab) == [] and stored(tab, 7) is none
    tab.key_down(modifier)
    hold_up(tab, 2s)
    tab.key_up(modifier)
  }

  expect breath_in(tab).y < -150.0
}

test "a held key wins over the mouse, which doesn't take over when the key is let go" {
  set_time_limit(5m)
  tab = at_rest_in_heart()
  tab.key_down("up")
  wait(250ms)
  tab.point_at(canvas, 640.0, 780.0)
  wait(5s)
  expect hint(tab) == "A dead end. Click or tap to call the needle."
  before = saved_steps(tab)
  tab.key_up("up")
  wait(3s)
  expect steps_in(tab) == before and breath_in(tab).y < -250.0
}

test "Z pulls back once, however often it repeats" {
  set_time_limit(5m)
  tab = after_the_walk(by_key: true)
  tab.key_down("z")
  for _ in 0..3 {
    tab.key_repeat("z")
    wait(250ms)
    expect tab.is_visible("Drift in")
  }

  tab.key_up("z")
  wait(3s)
  expect tab.is_visible("Drift in")
}
