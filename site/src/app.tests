import test_tabs { BrowserTab, TestColor, css, open_blank_tab, wait }

with test_tabs

const canvas = css("canvas")

// Every test uses wheel 1. It has a crack that runs straight up and down through its heart.
fn open_wheel() -> BrowserTab {
  tab = open_blank_tab()
  tab.set_frame_rate(5)
  tab.visit("/?wheel=1")
  wait(400ms)
  tab
}

fn drift_in() -> BrowserTab {
  tab = open_wheel()
  tab.click("Drift in")
  wait(2s)
  tab
}

fn is_curd(color: TestColor) -> Bool { color.r > 150 and color.r >= color.g > color.b }

fn is_sea_green(color: TestColor) -> Bool { color.g > color.b and color.g > color.r + 30 }

test "blue wakes beside the crack that the breath takes, and not beside another" {
  set_time_limit(2m)
  tab = drift_in()
  expect is_curd(tab.color_at(canvas, 662.0, 215.0))
  tab.point_at(canvas, 640.0, 100.0)
  wait(5s)
  expect is_sea_green(tab.color_at(canvas, 662.0, 520.0))
  expect is_curd(tab.color_at(canvas, 900.0, 440.0))
}
