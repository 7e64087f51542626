// Every view shows the one cheese.
import test_tabs
import ./twin { after_a_wander, expect_whole_wander }

with test_tabs

test "open and sealed chambers show the mold at every frame of a pull back, and of the way in" {
  set_time_limit(10m)
  var page = after_a_wander()
  expect_whole_wander(page.compare())
  for distance in [1.0, 0.0] {
    page.player.ask(:switch_view)
    while page.player.game.camera.distance != distance {
      page.player.wait(0.25)
      expect_whole_wander(page.compare())
    }
  }
}

test "after a resize it's the same cheese, up close and from far off" {
  set_time_limit(10m)
  var page = after_a_wander()
  page.resize(390, 800, pixel_ratio: 3.0)
  expect_whole_wander(page.compare())

  // This has more pixels than the canvas is allowed.
  page.resize(1900, 1000, pixel_ratio: 2.0)
  expect_whole_wander(page.compare())

  page.resize(1280, 800)
  page.player.ask(:switch_view)
  page.player.wait(2.0)
  page.resize(801, 1203, pixel_ratio: 1.5)
  expect_whole_wander(page.compare())
}
