// Helpers for the page's tests. They all use wheel 1, which has 37 chambers, and a crack that runs
// straight up and down through its heart.
import test_tabs { BrowserTab, TestColor, css, open_blank_tab, wait }

pub const canvas = css("canvas")

pub fn open_wheel() -> BrowserTab {
  tab = open_blank_tab()
  tab.set_frame_rate(4)
  tab.visit("/?wheel=1")
  wait(500ms)
  tab
}

pub fn drift_in() -> BrowserTab {
  tab = open_wheel()
  tab.click("Drift in")
  wait(2s)
  tab
}

pub fn click_at(tab: BrowserTab, x: F64, y: F64) {
  tab.point_at(canvas, x, y)
  tab.pointer_down()
  tab.pointer_up()
}

pub fn is_curd(color: TestColor) -> Bool { color.r > 150 and color.r >= color.g > color.b }

pub fn is_sea_green(color: TestColor) -> Bool { color.g > color.b and color.g > color.r + 30 }

pub fn is_breath(color: TestColor) -> Bool { color.b > 230 and color.b >= color.r > 200 }

pub fn is_cobalt(color: TestColor) -> Bool { color.b > color.g + 40 and color.g > color.r }
