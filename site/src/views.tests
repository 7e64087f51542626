// Every view shows the one cheese.
import test_tabs { becomes_true }
import vectors { vec2 }
import ./helpers/likeness { expect_likeness }
import ./helpers/picture { read_png }
import ./helpers/twin { after_a_wander, expect_whole_wander }
import ./helpers/visit { is_breath }
import ./play/camera { Frame }

with test_tabs

test "open and sealed chambers show the mold at every frame of a pull back, and of the way in" {
  set_time_limit(10m)
  var page = after_a_wander()
  expect_whole_wander(page.compare())
  for distance in [1.0, 0.0] {
    page.player.ask(:switch_view)
    while page.player.game.camera.distance != distance {
      page.player.wait(0.25)
      expect_whole_wander(page.compare())
    }
  }
}

test "after a resize it's the same cheese, up close and from far off" {
  set_time_limit(10m)
  var page = after_a_wander()
  page.resize(390, 800, pixel_ratio: 3.0)
  expect_whole_wander(page.compare())

  // This has more pixels than the canvas is allowed.
  page.resize(1900, 1000, pixel_ratio: 2.0)
  expect_whole_wander(page.compare())

  page.resize(1280, 800)
  page.player.ask(:switch_view)
  page.player.wait(2.0)
  page.resize(801, 1203, pixel_ratio: 1.5)
  expect_whole_wander(page.compare())
}

test "a picture that's kept from up close shows the whole window, with the wander as it is now" {
  set_time_limit(10m)
  var page = after_a_wander()
  page.catch_up()
  page.tab.press("k")

  // The picture is painted from the canvas's own tiles, and mustn't disturb them.
  expect_whole_wander(page.compare())
  expect becomes_true(10s, () => not page.tab.downloads().is_empty())
  kept = read_png(page.tab.downloads()[0].body)
  expect (kept.width, kept.height) == (2400, 2400)

  game = page.player.game
  frame = Frame { middle: vec2(0.0, 150.0), scale: 0.75, size: vec2(2400.0, 2400.0) }
  compared = expect_likeness(game, frame, pixel => kept.color_at(pixel))
  expect_whole_wander(compared)
  expect Set.of(compared.map(sample => sample.chamber)).size == 25
  expect not is_breath(kept.color_at(frame.to_screen(game.breath.at)))
}
