// Several tabs at once, with one cellar between them.
import test_tabs { BrowserTab, css, wait }
import ./helpers/cellar { fill_cellar, no_place, open_cellar, throw_away }
import ./helpers/saves { stepless_save }
import ./helpers/visit {
  canvas, drift_in, heading, hold_up, notice, open_wheel, pierce_above, reload, stored,
  take_first_walk,
}

with test_tabs

const taken = "This wheel has been opened in another tab."

fn why_stopped(tab: BrowserTab) -> Text { tab.texts(css(".stopped p")).join("") }

// A smaller window is quicker to paint.
fn open_small(wheel: Int) -> BrowserTab {
  tab = open_wheel(wheel)
  tab.resize(640, 400)
  tab
}

test "the tab that opened a wheel last has it, and the other can take it back" {
  set_time_limit(10m)
  first = open_small(7)
  take_first_walk(first)
  wait(5s)
  expect why_stopped(first) == ""
  second = open_small(7)
  expect why_stopped(first) == taken and why_stopped(second) == ""
  stopped_color = first.color_at(canvas, 330.0, 330.0)
  first.press("z")
  take_first_walk(second)
  expect heading(first) == "Wheel 7 · 2 of 37 chambers open"
  expect first.color_at(canvas, 330.0, 330.0) == stopped_color

  if each(true, false) {
    first.close()
    reload(second)
    expect heading(second) == "Wheel 7 · 3 of 37 chambers open" and second.browser_messages() == []
  } else {
    wait(5s)
    first.click("Take it back")
    wait(1s)
    expect heading(first) == "Wheel 7 · 3 of 37 chambers open"
    expect why_stopped(first) == "" and why_stopped(second) == taken
  }
}

test "it does so even while nothing can be saved" {
  set_time_limit(5m)
  first = open_small(7)
  first.set_storage_full(true)
  drift_in(first)
  hold_up(first, 1s)
  second = open_small(7)
  first.set_storage_full(false)
  wait(4s)
  expect why_stopped(first) == taken and why_stopped(second) == "" and stored(first, 7) is none
}

test "tabs on different wheels wander at once, and one never brings back what the other threw away" {
  set_time_limit(10m)
  (first, second) = (open_small(7), open_small(1))
  for tab in [first, second] {
    tab.click("Drift in")
    tab.key_down("up")
  }

  wait(6s)
  for tab in [first, second] { expect why_stopped(tab) == "" and notice(tab) == "" }
  open_cellar(second)
  expect second.count(css(".cellar li")) == 2
  second.click("Throw away wheel 7")
  second.click("Throw it away")
  wait(4s)
  expect why_stopped(first) == "It has been thrown away in another tab."
  if each(true, false) { first.reload() } else { first.click("Start it afresh") }
  wait(4s)
  expect why_stopped(first) == "" and stored(first, 7) is none and stored(first, 1) is not none
}

test "a tab that has heard nothing still won't save over a newer wander, or one that has gone" {
  set_time_limit(5m)
  tab = open_small(7)
  drift_in(tab)
  hold_up(tab, 1s)
  wait(3s)
  newer: Text? = each(none, some(stepless_save().text()))
  tab.store(:unsent, "cellar/7", newer, is_heard: false)
  tab.hide()
  expect stored(tab, 7) == newer and why_stopped(tab) != ""
}

test "a save that arrives just after the wheel was opened is taken up" {
  set_time_limit(5m)
  tab = open_small(7)
  take_first_walk(tab)
  late = stored(tab, 7)
  tab.store(:unsent, "cellar/7", none)
  reload(tab)
  expect tab.is_visible("Drift in") and heading(tab) == ""
  tab.store(:unsent, "cellar/7", late)
  wait(1s)
  expect heading(tab) == "Wheel 7 · 2 of 37 chambers open" and why_stopped(tab) == ""
}

fn places_taken(tab: BrowserTab) -> Text { tab.texts(css(".cellar header p")).join("") }

test "a freed place goes to the wander in the window that freed it, and the next to the other" {
  set_time_limit(10m)
  (first, second) = (open_small(7), open_small(8))
  fill_cellar(first)
  for tab in [first, second] {
    drift_in(tab)
    hold_up(tab, 1s)
  }

  open_cellar(first)
  throw_away(first, 101)
  wait(10s)
  expect places_taken(first) == "24 of 24 places taken" and stored(first, 7) is not none
  expect notice(first) == "" and notice(second) == no_place
  throw_away(first, 102)
  wait(1s)
  expect places_taken(first) == "24 of 24 places taken" and stored(first, 8) is not none
  expect notice(second) == ""
}
