import test_tabs { BrowserTab, css, wait }
import ./helpers/saves { save_at }
import ./helpers/twin { Twin }
import ./helpers/visit {
  blank_tab, canvas, click_at, drift_in, heading, hint, hold_up, is_breath, notice, open_wheel,
  pierce_above, reload, stored, take_first_walk, visit_wheel,
}
import ./play/game { pull_back_at_once }
import ./rules/diary { Move, moves_in }

with test_tabs

fn saved_moves(tab: BrowserTab, wheel: Int) -> List<Move> {
  found = Save.read(stored(tab, wheel) else panic("there's no save")) else panic("it's spoiled")
  moves_in(found.marks)
}

test "a wander comes back as it was, after a reload or after a day, and goes on ripening" {
  set_time_limit(10m)
  var page = Twin(7)
  expect page.player.pierce_nearest(
    (wander, end) => wander.place_of(end).y < -250.0 and wander.can_pierce(end)
  )
  chamber = page.player.game.needles[0].unseals else panic("it opened a chamber")
  page.rest_near(page.player.game.wheel.chambers[chamber].hollow.at, 6.0)
  page.catch_up()
  expect page.compare().count(sample => sample.look == :sea_green) >= 20
  if each(true, false) {
    page.tab.reload()
  } else {
    page.tab.close()
    wait(24h)
    page.tab = blank_tab()
    page.tab.visit("/")
  }

  // The second game has had no reload, and pulls back. The page takes one more frame to open.
  pull_back_at_once(edit page.player.game)
  page.player.wait(2.0)
  page.player.moves = []
  wait(2250ms)
  expect page.tab.browser_messages() == [] and page.tab.address() == "/?wheel=7"
  expect heading(page.tab) == "Wheel 7 · 2 of 37 chambers open" and notice(page.tab) == ""
  expect page.tab.is_visible("Click or tap a place in the window to go there.")
  expect page.compare().count(sample => sample.look == :sea_green) >= 5

  page.player.wait(60.0)
  expect page.compare().count(sample => sample.look == :cobalt) >= 5
  page.player.ask(:switch_view)
  page.player.wait(2.0)
  expect page.compare().count(sample => sample.chamber == chamber and sample.look == :cobalt) >= 20
  expect is_breath(page.color_of(page.player.game.breath.at))
  needle = page.player.game.needles[0]
  bore = page.color_of(needle.tip.mix(needle.bore_start, 0.5))
  expect bore.b > bore.r
}

test "resting in a fresh wheel saves nothing, and no step is lost by a reload or a new wheel" {
  set_time_limit(5m)
  tab = open_wheel(7)
  tab.click("Drift in")
  wait(6s)
  tab.hide()
  tab.show()
  expect stored(tab, 7) is none

  hold_up(tab, 1s)
  expect saved_moves(tab, 7).count(move => move is :step(_)) < 4
  hold_up(tab, 1s)
  match each("reload", "new wheel", "hide") {
    "reload" => tab.reload()
    "new wheel" => tab.press("n")
    else => tab.hide()
  }

  wait(500ms)
  expect saved_moves(tab, 7).count(move => move is :step(_)) >= 18
  expect tab.browser_messages() == [] and tab.count(css("dialog")) == 0
}

test "a needle that was on its way at a reload still lands" {
  set_time_limit(5m)
  tab = open_wheel(7)
  drift_in(tab)
  hold_up(tab, 5s)
  tab.press("p")
  wait(500ms)
  reload(tab)
  expect heading(tab) == "Wheel 7 · 1 of 37 chambers open"
  wait(2s)
  expect heading(tab) == "Wheel 7 · 2 of 37 chambers open"
}

test "so does one that the breath was still going to meet, once, however the wander is opened" {
  set_time_limit(10m)
  var tab = open_wheel(7)
  tab.click("Drift in")
  wait(3s)
  click_at(tab, 638.0, 15.0)
  (way, pause) = each(("reload", 1s), ("reload", 0s), ("cellar", 1s), ("another tab", 1s))
  wait(pause)
  expect hint(tab) == "Here comes the cheesemaker's needle…"
  match way {
    "reload" => reload(tab)
    "cellar" => {
      for key in ["n", "c", "enter"] {
        tab.press(key)
        wait(500ms)
      }
    }
    else => tab = open_wheel(7)
  }

  for _ in 0..2 {
    wait(7500ms)
    expect heading(tab) == "Wheel 7 · 2 of 37 chambers open"
    reload(tab)
  }

  expect saved_moves(tab, 7).count(move => move is :pierce) == 1
}

test "while saves are refused the last good one stays, and the page says so and asks" {
  set_time_limit(5m)
  tab = open_wheel(7)
  take_first_walk(tab)
  wait(5s)
  tab.set_storage_full(true)
  good = stored(tab, 7)
  pierce_above(tab)
  expect heading(tab) == "Wheel 7 · 3 of 37 chambers open" and stored(tab, 7) == good
  expect notice(tab) == "This wander isn't being kept. The browser has refused to save it."
  tab.press("n")
  wait(500ms)
  tab.click("Stay in this one")

  if each(true, false) {
    reload(tab)
    expect tab.browser_messages() == ["Leave site?"]
    expect heading(tab) == "Wheel 7 · 2 of 37 chambers open"
  } else {
    tab.set_storage_full(false)
    wait(3500ms)
    expect notice(tab) == ""
    reload(tab)
    expect tab.browser_messages() == [] and heading(tab) == "Wheel 7 · 3 of 37 chambers open"
  }
}

test "a wander is the latest even if another was saved by a clock that was far ahead" {
  set_time_limit(5m)
  tab = open_wheel(2)
  tab.store(:unsent, "cellar/1", Save { ..save_at(9_000_000_000_000), marks: [] }.text())
  visit_wheel(tab, 7)
  drift_in(tab)
  hold_up(tab, 1s)
  tab.visit("/")
  expect tab.address() == "/?wheel=7"
}
