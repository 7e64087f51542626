// What lies over the distant window, on screens of every shape.
import random
import test_tabs { BrowserTab, css, wait }
import vectors { vec2 }
import ./helpers/saves { finished_save }
import ./helpers/visit { blank_tab, canvas, heading, pull_back, take_first_walk, visit_wheel }
import ./play/camera { Camera, Frame }
import ./wheel/shapes { polar }
import ./wheel/tracery { glass_radius }

with test_tabs

fn frame_of(width: Int, height: Int) -> Frame { Camera {}.frame(vec2(F64(width), F64(height))) }

test "on a small screen, a tap just inside the rind reaches the glass at any point of the round" {
  set_time_limit(5m)
  tab = blank_tab()
  tab.add_touch_screen()
  visit_wheel(tab, 7)
  take_first_walk(tab)
  pull_back(tab)
  for (width, height) in [(568, 320), (667, 331), (740, 360), (600, 600), (320, 568)] {
    tab.resize(width, height)
    wait(250ms)
    expect tab.bounding_boxes(css(".toolbar button")).size == 5
    expect_all_clear(tab, width, height)

    // This fails if anything but the canvas is there.
    for step in 0..36 {
      pixel = frame_of(width, height).to_screen(polar(glass_radius - 5.0, F64(step) * 0.1745))
      tab.point_at(canvas, pixel.x, pixel.y)
    }
  }
}

test "on any screen, the buttons, the title and the hint cover neither the glass nor each other" {
  set_time_limit(10m)
  tab = blank_tab()
  (has_touch, least_side) = each((true, 43.5), (false, 32.0))
  if has_touch { tab.add_touch_screen() }

  // A finished wheel has the longest title.
  visit_wheel(tab, 2)
  tab.store(:unsent, "cellar/7", finished_save().text())
  visit_wheel(tab, 7)
  wait(1s)
  expect heading(tab) == "Wheel 7 · 37 of 37 chambers open"

  // A hidden tab is laid out, but needn't be painted.
  tab.hide()
  var rng = random.new(7)
  for round in 0..300 {
    // Most screens are near the least, where there's least room.
    long = 568 + rng.below([5, 500, 1500][round % 3])
    short = 320 + rng.below(long - 319)
    for (width, height) in [(long, short), (short, long)] {
      tab.resize(width, height)
      expect_all_clear(tab, width, height)
      buttons = tab.bounding_boxes(css(".toolbar button"))
      expect buttons.size == 5 and buttons.all(box => min(box.width, box.height) >= least_side)
    }
  }
}

fn expect_all_clear(tab: BrowserTab, width: Int, height: Int) {
  frame = frame_of(width, height)
  boxes = tab.bounding_boxes(css("header, .toolbar, .hint"))
  expect boxes.size == 3
  for i, box in boxes {
    near = frame.to_wheel(vec2(box.x, box.y))
    far = frame.to_wheel(vec2(box.x + box.width, box.y + box.height))
    gap = vec2(0.0.clamp(near.x, far.x), 0.0.clamp(near.y, far.y)).length() - glass_radius
    if gap <= 0.0 { panic("{box} covers glass at {width} by {height}") }
    expect 0.0 <= box.x <= F64(width) - box.width and 0.0 <= box.y <= F64(height) - box.height
    for other in boxes[..i] { expect not box.overlaps(other) }
  }
}
