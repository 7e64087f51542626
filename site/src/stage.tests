import test_tabs { TestColor, css, wait }
import ./helpers/games { false_end }
import ./helpers/twin { Twin }
import ./helpers/visit { canvas, drift_in, is_cobalt, is_curd, open_wheel }
import ./play/camera { Camera }
import ./rules/grid { cell_at }
import ./wheel/shapes { distance, origin, polar }

with test_tabs

// Places on the heart's glass that are well inside the blue, or else well clear of it.
fn places(game: Game, are_blue: Bool) -> List<Point> {
  lattice = List.filled_by(29 * 19, i => vec2(F64(i % 29 - 14), F64(i / 29 - 16)) * 16.0)
  lattice.filter(place => {
    around = List.filled_by(8, i => place + polar(7.0, F64(i) * 0.785)) + [place]
    vigors = around.map(point => game.cheese.mold.vigor[cell_at(point)])
    vigors.all(vigor => if are_blue { vigor > 150 } else { vigor == 0 })
      and game.wheel.chambers[0].depth_of(place) > 36.0
      and game.wheel.maze.spots.all(
        spot => distance(spot.at, place) > if spot.is_dead_end() { 60.0 } else { 18.0 }
      )
      and place.length() > 76.0
  })
}

// This looks at every such place in the heart, where `Twin.compare` takes a sample.
fn expect_heart_to_show(edit page: Twin) {
  for is_blue in [true, false] {
    chosen = places(page.player.game, is_blue)
    expect chosen.size >= 10
    for place in chosen {
      // From far off, a ring is drawn round the breath.
      game = page.player.game
      if distance(place, game.breath.at) * game.frame().scale < 30.0 { continue }
      color = page.color_of(place)
      expect if is_blue { is_cobalt(color) } else { is_curd(color) }
    }
  }
}

test "the close view and the distant window both show cobalt just where the mold has ripened" {
  set_time_limit(8m)
  var page = Twin(1)
  page.player.ask(:switch_view)
  page.player.wait(6.5)

  page.player.ask(:aim(:mouse(vec2(900.0, 200.0))))
  page.player.wait(55.0)
  expect_heart_to_show(edit page)

  page.player.ask(:switch_view)
  page.player.wait(4.0)
  expect_heart_to_show(edit page)
}

test "on a phone, the window and the buttons fit the screen" {
  set_time_limit(2m)
  tab = open_wheel()
  tab.resize(360, 740, pixel_ratio: 2.0)
  wait(500ms)
  expect tab.color_at(canvas, 2.0, 350.0).r < 100 and is_curd(tab.color_at(canvas, 193.0, 355.0))
  tab.click("Drift in")
  wait(500ms)
  (buttons, hint) = (tab.bounding_box(css(".toolbar")), tab.bounding_box(css(".hint")))
  expect buttons.x > 0.0 and hint.x > 0.0 and not buttons.overlaps(hint)
}

test "a glint marks a dead end, where a steel needle comes, and leaves light and a bore" {
  set_time_limit(5m)
  var page = Twin(1)
  page.player.ask(:switch_view)
  page.player.wait(2.5)
  spots = copy page.player.game.wheel.maze.spots
  end = spots.filter(spot => spot.chamber == 0).min_by(spot => spot.at.y) else panic("no spots")
  expect page.color_of(end.at) == TestColor { r: 255, g: 244, b: 192, a: 255 }
  wall = end.at.mix(spots[end.beyond else panic("it's a dead end")].at, 0.47)

  page.player.ask(:aim(:heading(vec2(0.0, -1.0))))
  page.player.wait(5.0)
  page.player.ask(:keep_heading(origin))
  expect page.color_of(wall).r > page.color_of(wall).b + 20

  page.player.ask(:pierce)
  page.player.wait(1.75)
  steel = page.color_of(wall)
  expect steel.b >= steel.r > 150
  page.player.wait(3.0)
  lit = page.color_of(wall)
  page.player.wait(12.0)
  bore = page.color_of(wall)
  expect bore.b > bore.r and lit.r > bore.r + 80
}

test "the nearest glint flares for a moment when a press at two cracks' meeting calls no needle" {
  set_time_limit(5m)
  var page = Twin(7)
  page.rest_near(false_end, 15.0)
  page.player.ask(:pierce)
  glint = page.player.game.cheese.wander.place_of(
    page.player.game.cues.flare?.spot else panic("one flares")
  )

  // This is on an arm of the star once that has swelled.
  star = TestColor { r: 255, g: 244, b: 192, a: 255 }
  arm = glint + vec2(0.0, 22.0)
  expect page.color_of(arm) != star
  page.player.wait(0.5)
  expect page.color_of(arm) == star
  page.player.wait(2.0)
  expect page.color_of(arm) != star and page.color_of(glint) == star
}

test "pulled back, the hint is clear of the window, its light on the floor, and the buttons" {
  set_time_limit(2m)
  tab = open_wheel()
  drift_in(tab)
  tab.press("z")
  wait(2s)
  for (width, height) in [(1280, 800), (1920, 1080), (1024, 768), (800, 390), (390, 800)] {
    tab.resize(width, height)
    wait(250ms)
    frame = Camera {}.frame(vec2(F64(width), F64(height)))
    hint = tab.bounding_box(css(".hint", text: "Click or tap a place in the window to go there."))
    (near, far) = (
      frame.to_wheel(vec2(hint.x, hint.y)),
      frame.to_wheel(vec2(hint.x + hint.width, hint.y + hint.height)),
    )

    // The rind is 1310 from the middle, and the light lies from 1305 to 1715 below it.
    expect vec2(0.0.clamp(near.x, far.x), 0.0.clamp(near.y, far.y)).length() > 1310.0
    expect far.y < 1305.0 or near.y > 1715.0
    for other in tab.bounding_boxes(css(".plaque")) { expect not hint.overlaps(other) }
  }
}
