import test_tabs { css, wait }
import ./helpers/visit { canvas, click_at, drift_in, is_curd, is_sea_green, open_wheel }

with test_tabs

test "blue wakes beside the crack that the breath takes, and not beside another" {
  set_time_limit(2m)
  tab = open_wheel()
  drift_in(tab)
  expect is_curd(tab.color_at(canvas, 662.0, 215.0))
  tab.point_at(canvas, 640.0, 100.0)
  wait(5s)
  expect is_sea_green(tab.color_at(canvas, 662.0, 520.0))
  expect is_curd(tab.color_at(canvas, 900.0, 440.0))
}

test "a click at a dead end lights the chamber beyond, and no other" {
  set_time_limit(2m)
  tab = open_wheel()
  drift_in(tab)
  tab.point_at(canvas, 640.0, 100.0)
  wait(4s)
  expect tab.texts(css("header p")) == ["Wheel 1 · 1 of 37 chambers open"]
  expect tab.texts(css(".hint")) == ["A dead end. Click or tap to call the needle."]
  click_at(tab, 640.0, 100.0)
  tab.click("Pull back")
  wait(4s)
  expect tab.texts(css("header p")) == ["Wheel 1 · 2 of 37 chambers open"]
  expect tab.color_at(canvas, 662.0, 222.0).r > 245
  expect tab.color_at(canvas, 662.0, 504.0).r < 230
}

test "the window glows in a dark cave, and lights its floor" {
  set_time_limit(2m)
  tab = open_wheel()
  expect is_curd(tab.color_at(canvas, 663.0, 372.0))
  expect tab.color_at(canvas, 20.0, 400.0).r < 25
  expect tab.color_at(canvas, 560.0, 740.0).r > tab.color_at(canvas, 150.0, 740.0).r + 50
}

test "an address that names no wheel still opens one" {
  set_time_limit(2m)
  tab = open_wheel()
  tab.visit(each("/", "/?wheel=1000", "/?wheel=brie"))
  wait(500ms)
  expect is_curd(tab.color_at(canvas, 663.0, 372.0))
}

test "lingering in a hollow fills it with pale tufts" {
  set_time_limit(2m)
  tab = open_wheel()
  drift_in(tab)
  chord = List.filled_by(40, i => 600.0 + 2.0 * F64(i))
  expect not chord.any(x => tab.color_at(canvas, x, 452.0).b > 170)
  wait(9s)
  expect chord.any(x => tab.color_at(canvas, x, 452.0).b > 170)
}

test "the page asks before a reload loses a wander in the first chamber that it can't save" {
  set_time_limit(2m)
  tab = open_wheel()
  drift_in(tab)
  tab.set_storage_full(true)
  tab.point_at(canvas, 640.0, 100.0)
  wait(4s)
  tab.reload()
  expect tab.browser_messages() == ["Leave site?"]
}
