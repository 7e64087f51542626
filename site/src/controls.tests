import test_tabs { css, wait }
import ./helpers/visit { canvas, click_at, drift_in, is_breath, open_wheel }

with test_tabs

test "a held key moves the breath until it's let go" {
  set_time_limit(2m)
  tab = open_wheel()
  drift_in(tab)
  expect is_breath(tab.color_at(canvas, 640.0, 400.0))
  tab.key_down("up")
  wait(500ms)
  tab.key_up("up")
  wait(2s)
  expect [360.0, 350.0, 340.0].any(y => is_breath(tab.color_at(canvas, 640.0, y)))
}

test "a tap sends the breath to that place, and an interrupted touch stops it" {
  set_time_limit(2m)
  tab = open_wheel()
  drift_in(tab)
  tab.finger_down(canvas, 640.0, 700.0)
  tab.cancel_touch()
  wait(2s)

  // The finger was down for a frame, which is time for one short hop.
  expect [400.0, 412.0, 424.0, 436.0].any(y => is_breath(tab.color_at(canvas, 640.0, y)))
  tab.finger_down(canvas, 640.0, 330.0)
  tab.finger_up()
  wait(2s)
  expect is_breath(tab.color_at(canvas, 640.0, 330.0))
}

test "a pinch pulls back without moving the breath, and the wheel goes in again" {
  set_time_limit(2m)
  tab = open_wheel()
  drift_in(tab)
  tab.finger_down(canvas, 640.0, 400.0)
  tab.finger_down(canvas, 1240.0, 400.0, finger: 2)
  tab.finger_move(canvas, 740.0, 400.0, finger: 2)
  tab.finger_up()
  tab.finger_up(finger: 2)
  wait(500ms)
  expect tab.is_visible("Drift in")
  for _ in 0..8 { tab.scroll_by(canvas, 0.0, -200.0) }
  wait(2s)
  expect tab.is_visible("Pull back") and is_breath(tab.color_at(canvas, 640.0, 400.0))
}

test "the breath stops when the pointer leaves for a button" {
  set_time_limit(2m)
  tab = open_wheel()
  drift_in(tab)
  tab.point_at(canvas, 1100.0, 100.0)
  tab.hover("Pull back")
  wait(4s)
  expect tab.is_visible("Point, and you'll drift that way along the cracks.")
}

test "lifting a finger that was held to drift doesn't pierce, and a tap then does" {
  set_time_limit(2m)
  tab = open_wheel()
  drift_in(tab)
  tab.finger_down(canvas, 640.0, 100.0)
  wait(5s)
  tab.finger_up()
  wait(3s)
  expect tab.texts(css("header p")) == ["Wheel 1 · 1 of 37 chambers open"]
  tab.finger_down(canvas, 640.0, 100.0)
  wait(250ms)
  tab.finger_up()
  wait(3s)
  expect tab.texts(css("header p")) == ["Wheel 1 · 2 of 37 chambers open"]
}

test "a double click on the welcome's window only drifts in" {
  set_time_limit(2m)
  tab = open_wheel()
  click_at(tab, 640.0, 300.0)
  click_at(tab, 640.0, 300.0)
  wait(6s)
  expect tab.is_visible("Pull back")
  expect tab.texts(css("header p")) == ["Wheel 1 · 1 of 37 chambers open"]
}
