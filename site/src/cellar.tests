import test_tabs { BrowserTab, becomes_true, css, wait }
import ./helpers/cellar { fill_cellar, no_place, open_cellar, throw_away }
import ./helpers/saves { stepless_save, without_piercings }
import ./helpers/visit {
  canvas, drift_in, heading, hold_up, is_sea_green, notice, open_wheel, reload, stored,
  take_first_walk, visit_wheel,
}
import ./keeping/save { Save }

with test_tabs

const spoiled =
  "This wander isn't being kept. The wheel has a spoiled save, so throw that away in the cellar."

fn listed(tab: BrowserTab) -> List<Text> { tab.texts(css(".cellar li")) }

test "the cellar starts empty, lists wanders latest first, and throws one away once that's agreed" {
  set_time_limit(10m)
  tab = open_wheel(7)
  tab.click("Cellar")
  wait(500ms)
  expect listed(tab) == [] and tab.has_text(css(".cellar"), "your wander is kept in this cellar")
  tab.press("escape")
  take_first_walk(tab)
  visit_wheel(tab, 1)
  take_first_walk(tab)
  open_cellar(tab)
  expect listed(tab) == ["Wheel 1 2 of 37 open", "Wheel 7 2 of 37 open"]
  expect tab.count(css(".cellar img")) == 2 and tab.count(css(".gold-mark")) == 0
  expect not tab.has_text(css(".cellar"), "your wander is kept in this cellar")

  tab.visit("/")
  wait(500ms)
  expect heading(tab) == "Wheel 1 · 2 of 37 chambers open"
  tab.press("n")
  wait(1s)
  expect tab.address() is not "/?wheel=1" | "/?wheel=7" and tab.count(css("dialog")) == 0

  open_cellar(tab)
  tab.click(css(".cellar .plain", showing: "Wheel 7"))
  wait(1s)
  first = stored(tab, 1)
  expect tab.address() == "/?wheel=7" and is_sea_green(tab.color_at(canvas, 644.0, 305.0))
  open_cellar(tab)
  throw_away(tab, 7, answer: "Keep it")
  expect listed(tab) == ["Wheel 7 2 of 37 open", "Wheel 1 2 of 37 open"]
  expect heading(tab) == "Wheel 7 · 2 of 37 chambers open"

  throw_away(tab, 7)
  expect listed(tab) == ["Wheel 1 2 of 37 open"]
  tab.press("escape")
  expect heading(tab) == "Wheel 7 · 1 of 37 chambers open" and tab.is_focused(canvas)
  expect not is_sea_green(tab.color_at(canvas, 644.0, 305.0))
  reload(tab)
  open_cellar(tab)
  expect listed(tab) == ["Wheel 1 2 of 37 open"] and stored(tab, 1) == first
  expect tab.browser_messages() == []
}

test "a full cellar drops nothing, and keeps the whole of this wander once there's room" {
  set_time_limit(5m)
  tab = open_wheel(7)
  fill_cellar(tab)
  others = List.filled_by(23, i => stored(tab, 102 + i))
  expect notice(tab) == ""
  take_first_walk(tab)
  expect notice(tab) == no_place and stored(tab, 7) is none
  tab.click("New wheel")
  wait(500ms)
  tab.click("Stay in this one")
  open_cellar(tab)
  throw_away(tab, 101)
  expect notice(tab) == "" and listed(tab)[0] == "Wheel 7 2 of 37 open" and listed(tab).size == 24

  reload(tab)
  expect heading(tab) == "Wheel 7 · 2 of 37 chambers open" and tab.browser_messages() == []
  expect is_sea_green(tab.color_at(canvas, 644.0, 305.0))
  expect List.filled_by(23, i => stored(tab, 102 + i)) == others

  // One that has its place goes on being saved, though the cellar is full again.
  saved = stored(tab, 7)
  wait(4s)
  expect stored(tab, 7) != saved and notice(tab) == ""
}

test "a cellar that's already over 24 loses nothing, and its wanders go on being saved" {
  set_time_limit(5m)
  tab = open_wheel(7)
  take_first_walk(tab)
  fill_cellar(tab)
  (others, saved) = (List.filled_by(24, i => stored(tab, 101 + i)), stored(tab, 7))
  reload(tab)
  wait(4s)
  expect stored(tab, 7) != saved and notice(tab) == ""
  expect List.filled_by(24, i => stored(tab, 101 + i)) == others

  // One fewer is still no room for another.
  visit_wheel(tab, 1)
  take_first_walk(tab)
  open_cellar(tab)
  expect listed(tab).size == 25
  throw_away(tab, 101)
  wait(4s)
  expect listed(tab).size == 24 and notice(tab) == no_place
}

test "a wander that isn't being kept is only left for one in the cellar once that's agreed" {
  set_time_limit(5m)
  tab = open_wheel(7)
  fill_cellar(tab)
  drift_in(tab)
  hold_up(tab, 1s)
  for answer in ["Stay in this one", "Leave it"] {
    expect tab.address() == "/?wheel=7" and notice(tab) == no_place
    open_cellar(tab)
    tab.press("enter")
    wait(500ms)
    tab.click(answer)
    wait(500ms)
  }

  expect tab.address() == "/?wheel=124" and notice(tab) == ""
}

test "a spoiled save is listed as that and left alone, until it's thrown away" {
  set_time_limit(10m)
  tab = open_wheel(7)
  take_first_walk(tab)
  hold_up(tab, 1s)
  visit_wheel(tab, 2)
  text = stored(tab, 7) else panic("it was saved")
  save = Save.read(text) else panic("it's sound")
  unpierced = without_piercings(save)
  bad: Text = if each(true, false) { text.first_bytes(text.size / 2) } else { unpierced.text() }
  first = stepless_save().text()
  tab.store(:unsent, "cellar/7", bad)
  tab.store(:unsent, "cellar/1", first)

  // It's found out from another wheel too, and the bare address passes over it.
  tab.visit("/")
  wait(500ms)
  open_cellar(tab)
  expect tab.address() == "/?wheel=1"
  expect listed(tab) == ["Wheel 1 2 of 37 open", "Wheel 7 Spoiled"]

  visit_wheel(tab, 7)
  expect notice(tab) == spoiled
  drift_in(tab)
  hold_up(tab, 4s)
  open_cellar(tab)
  expect listed(tab) == ["Wheel 1 2 of 37 open", "Wheel 7 Spoiled"]
  expect heading(tab) == "Wheel 7 · 1 of 37 chambers open" and notice(tab) == spoiled
  expect stored(tab, 7) == bad and stored(tab, 1) == first

  throw_away(tab, 7)
  expect listed(tab) == ["Wheel 7 1 of 37 open", "Wheel 1 2 of 37 open"] and notice(tab) == ""
  expect tab.is_visible("Pull back")
}

test "on a phone, a full cellar scrolls up and down only, and works by finger and by keys" {
  set_time_limit(5m)
  tab = open_wheel(7)
  tab.resize(390, 800)
  fill_cellar(tab)
  tab.tap("Cellar")
  wait(500ms)
  expect listed(tab).size == 24 and not tab.overflows_horizontally(css(".cellar"))
  expect tab.texts(css(".cellar li:has(.gold-mark) strong"))
    == ["Wheel 120", "Wheel 115", "Wheel 110", "Wheel 105"]
  for box in tab.bounding_boxes(css(".cellar li button")) {
    expect box.x >= 0.0 and box.x + box.width <= 390.0 and min(box.width, box.height) >= 44.0
  }

  for _ in 0..47 { tab.press("tab") }
  last = tab.bounding_box("Throw away wheel 101")
  expect tab.is_focused("Throw away wheel 101") and last.y + last.height <= 800.0
  tab.press("enter")
  tab.press_in("Throw it away", "enter")
  wait(500ms)
  tab.tap("Throw away wheel 102")
  tab.tap("Throw it away")
  wait(500ms)
  expect listed(tab).size == 22 and stored(tab, 101) is none and stored(tab, 102) is none
  tab.tap(css(".cellar .plain", showing: "Wheel 103"))
  wait(1s)
  expect tab.address() == "/?wheel=103" and tab.count(css(".cellar")) == 0
}
