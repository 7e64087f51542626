// Helpers for the page's tests. Most use wheel 1, which has 37 chambers, and a crack that runs
// straight up and down through its heart.
import test_tabs { BrowserTab, TestColor, css, open_blank_tab, wait }
import ../keeping/save { Save }
import ../rules/diary { moves_in }
import ../rules/grid { Point }
import ../wheel/wheel { Wheel }

pub const canvas = css("canvas")

pub fn blank_tab() -> BrowserTab {
  tab = open_blank_tab()
  tab.set_frame_rate(4)
  tab
}

pub fn open_wheel(number: Int = 1) -> BrowserTab {
  tab = blank_tab()
  visit_wheel(tab, number)
  tab
}

pub fn visit_wheel(tab: BrowserTab, number: Int) {
  tab.visit("/?wheel={number}")
  wait(500ms)
}

pub fn reload(tab: BrowserTab) {
  tab.reload()
  wait(500ms)
}

pub fn hold_up(tab: BrowserTab, time: Duration) {
  tab.key_down("up")
  wait(time)
  tab.key_up("up")
}

// By the key, the page hears nothing of the mouse.
pub fn drift_in(tab: BrowserTab, by_key: Bool = false) {
  if by_key { tab.press("z") } else { tab.click("Drift in") }
  wait(2s)
}

pub fn pull_back(tab: BrowserTab) {
  tab.press("z")
  wait(3s)
}

// On wheels 1 and 7 this opens a second chamber, and after that a third.
pub fn pierce_above(tab: BrowserTab) {
  hold_up(tab, 5s)
  tab.press("p")
  wait(5s)
}

pub fn take_first_walk(tab: BrowserTab) {
  drift_in(tab)
  pierce_above(tab)
}

// Wheel 7 up close, with two chambers open. The breath is at the dead end at the top of the second,
// where any click would call the needle.
pub fn after_the_walk(width: Int = 1280, height: Int = 800, by_key: Bool = false) -> BrowserTab {
  tab = open_wheel(7)
  tab.resize(width, height)
  drift_in(tab, by_key: by_key)
  pierce_above(tab)
  hold_up(tab, 5s)
  tab
}

pub fn hint(tab: BrowserTab) -> Text { tab.texts(css(".hint")).join("") }

pub fn heading(tab: BrowserTab) -> Text { tab.texts(css("header.plaque p")).join("") }

pub fn notice(tab: BrowserTab) -> Text { tab.texts(css(".notice")).join("") }

pub fn stored(tab: BrowserTab, wheel: Int) -> Text? { tab.stored(:unsent, "cellar/{wheel}") }

// The spot of each step in wheel 7's save.
pub fn saved_steps(tab: BrowserTab) -> List<Int> {
  save = Save.read(stored(tab, 7) else return []) else panic("it's spoiled")
  moves_in(save.marks).filter_map(move => if move is :step(to) { some(to) } else { none })
}

// Hiding the tab makes it save at once. It also takes the mouse off the page.
pub fn steps_in(tab: BrowserTab) -> List<Int> {
  tab.hide()
  tab.show()
  saved_steps(tab)
}

pub fn breath_in(tab: BrowserTab) -> Point {
  Wheel(7).maze.spots[steps_in(tab).last() else panic("no step has been saved")].at
}

pub fn click_at(tab: BrowserTab, x: F64, y: F64) {
  tab.point_at(canvas, x, y)
  tab.pointer_down()
  tab.pointer_up()
}

pub fn tap_at(tab: BrowserTab, x: F64, y: F64) {
  tab.finger_down(canvas, x, y)
  tab.finger_up()
}

pub fn is_curd(color: TestColor) -> Bool { color.r > 150 and color.r >= color.g > color.b }

pub fn is_sea_green(color: TestColor) -> Bool { color.g > color.b and color.g > color.r + 30 }

pub fn is_breath(color: TestColor) -> Bool { color.b > 230 and color.b >= color.r > 200 }

pub fn is_cobalt(color: TestColor) -> Bool { color.b > color.g + 40 and color.g > color.r }
