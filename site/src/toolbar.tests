import test_tabs { becomes_true, css, wait }
import ./helpers/visit { canvas, drift_in, hold_up, is_curd, is_sea_green, open_wheel }

with test_tabs

test "a picture of the window can be kept" {
  set_time_limit(2m)
  tab = open_wheel()
  drift_in(tab)
  tab.click("Keep a picture")
  expect becomes_true(10s, () => not tab.downloads().is_empty())
  [picture] = tab.downloads() else panic("there's one picture")
  expect picture.name == "blue-cheese-1.png"
  expect picture.body.be32(16) == 2400 and picture.body.size > 1_000_000
}

test "a new wheel has no blue" {
  set_time_limit(2m)
  tab = open_wheel()
  wait(5s)
  expect tab.address() == "/?wheel=1" and is_sea_green(tab.color_at(canvas, 649.0, 368.0))
  tab.press("n")
  wait(1s)
  color = tab.color_at(canvas, 649.0, 368.0)
  expect tab.address() != "/?wheel=1" and color.r >= color.g
}

test "it can be played by keys alone, and a key that's let go during the help isn't stuck" {
  set_time_limit(2m)
  tab = open_wheel()
  tab.press("enter")
  tab.key_down("up")
  wait(5s)
  tab.press("?")
  expect tab.is_visible("How to wander")
  tab.key_up("up")
  tab.press("escape")
  tab.press("space")
  wait(5s)

  // A stuck key would have carried the breath on to the next hollow or dead end.
  expect tab.texts(css("header p")) == ["Wheel 1 · 2 of 37 chambers open"]
  expect tab.count(css(".hint.silent")) == 1
  tab.press("z")
  wait(500ms)
  expect tab.is_visible("Click or tap a place in the window to go there.")
  tab.reload()
  expect tab.browser_messages() == []
}

test "Space pierces after scrolling in, and after any of the buttons" {
  set_time_limit(5m)
  tab = open_wheel()
  for _ in 0..8 { tab.scroll_by(canvas, 0.0, -200.0) }
  wait(2s)

  // New wheel only asks when there's a step that can't be saved.
  tab.set_storage_full(true)
  hold_up(tab, 500ms)
  labels = each(
    "",
    "Pull back,Drift in",
    "Keep a picture",
    "New wheel,Stay in this one",
    "Help,Close",
    "Cellar,Close",
  )
  for label in labels.split(',') {
    if not label.is_empty() { tab.click(label) }
    wait(500ms)
  }

  tab.point_at(canvas, 640.0, 100.0)
  wait(4s)
  tab.press("space")
  wait(2s)
  expect tab.texts(css("header p")) == ["Wheel 1 · 2 of 37 chambers open"]
}

test "the keys can stop the view partway out, as a scroll or a pinch can" {
  set_time_limit(2m)
  tab = open_wheel()
  drift_in(tab)

  // This is the heart's lit glass from up close, and a sealed chamber's from further off.
  expect tab.color_at(canvas, 900.0, 440.0).r > 215
  for _ in 0..2 { tab.press("-") }
  wait(2s)
  expect tab.is_visible("Pull back") and tab.color_at(canvas, 900.0, 440.0).r < 215
  for _ in 0..2 { tab.press("+") }
  wait(2s)
  expect tab.color_at(canvas, 900.0, 440.0).r > 215
}
