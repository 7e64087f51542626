import test_tabs { BrowserTab, TestColor, css, wait }
import ./helpers/games { false_end }
import ./helpers/twin { Twin }
import ./helpers/visit { canvas, drift_in, is_curd, open_wheel }
import ./play/camera { Camera }
import ./rules/grid { cell_at }
import ./wheel/shapes { distance, polar }

with test_tabs

// A second game, which says what the page should show.
fn model_after_drifting_in() -> Game {
  var model = Game(1, vec2(1280.0, 800.0))
  model.handle(:switch_view)
  for _ in 0..10 {
    model.advance(0.25, _ => {})
  }

  model
}

fn wait_with(edit model: Game, seconds: Int) {
  wait(1s * seconds)
  for _ in 0..4 * seconds {
    model.advance(0.25, _ => {})
  }
}

// Places on the heart's glass that are well inside the blue, or else well clear of it.
fn places(model: Game, are_blue: Bool) -> List<Point> {
  lattice = List.filled_by(29 * 19, i => vec2(F64(i % 29 - 14), F64(i / 29 - 16)) * 16.0)
  lattice.filter(place => {
    around = List.filled_by(8, i => place + polar(7.0, F64(i) * 0.785)) + [place]
    vigors = around.map(point => model.cheese.mold.vigor[cell_at(point)])
    vigors.all(vigor => if are_blue { vigor > 150 } else { vigor == 0 })
      and model.wheel.chambers[0].depth_of(place) > 36.0
      and model.wheel.maze.spots.all(
        spot => distance(spot.at, place) > if spot.is_dead_end() { 60.0 } else { 18.0 }
      )
      and place.length() > 76.0
  })
}

fn expect_to_show(tab: BrowserTab, model: Game) {
  for is_blue in [true, false] {
    expect places(model, is_blue).size >= 10
    for place in places(model, is_blue) {
      pixel = model.frame().to_screen(place)

      // From far off, a ring is drawn round the breath.
      if distance(pixel, model.frame().to_screen(model.breath.at)) < 30.0 { continue }
      color = tab.color_at(canvas, pixel.x, pixel.y)
      expect if is_blue { color.b > color.g + 40 and color.g > color.r } else { is_curd(color) }
    }
  }
}

test "the close view and the distant window both show cobalt just where the mold has ripened" {
  set_time_limit(8m)
  tab = open_wheel()
  drift_in(tab)
  var model = model_after_drifting_in()
  wait_with(edit model, 4)

  tab.point_at(canvas, 900.0, 200.0)
  model.handle(:aim(:pixel(vec2(900.0, 200.0))))
  wait_with(edit model, 55)
  expect_to_show(tab, model)

  tab.press("z")
  model.handle(:switch_view)
  wait_with(edit model, 4)
  expect_to_show(tab, model)
}

test "on a phone, the window and the buttons fit the screen" {
  set_time_limit(2m)
  tab = open_wheel()
  tab.resize(360, 740, pixel_ratio: 2.0)
  wait(500ms)
  expect tab.color_at(canvas, 2.0, 350.0).r < 100 and is_curd(tab.color_at(canvas, 193.0, 355.0))
  tab.click("Drift in")
  wait(500ms)
  (buttons, hint) = (tab.bounding_box(css(".toolbar")), tab.bounding_box(css(".hint")))
  expect buttons.x > 0.0 and hint.x > 0.0 and not buttons.overlaps(hint)
}

fn color_on(tab: BrowserTab, model: Game, place: Point) -> TestColor {
  pixel = model.frame().to_screen(place)
  tab.color_at(canvas, pixel.x, pixel.y)
}

test "a glint marks a dead end, where a steel needle comes, and leaves light and a bore" {
  set_time_limit(5m)
  tab = open_wheel()
  drift_in(tab)
  var model = model_after_drifting_in()
  spots = copy model.wheel.maze.spots
  end = spots.filter(spot => spot.chamber == 0).min_by(spot => spot.at.y) else panic("no spots")
  expect color_on(tab, model, end.at) == TestColor { r: 255, g: 244, b: 192, a: 255 }
  wall = end.at.mix(spots[end.beyond else panic("it's a dead end")].at, 0.47)

  tab.key_down("up")
  model.handle(:aim(:heading(vec2(0.0, -1.0))))
  wait_with(edit model, 5)
  tab.key_up("up")
  model.handle(:aim(:nowhere))
  expect color_on(tab, model, wall).r > color_on(tab, model, wall).b + 20

  tab.press("p")
  wait(1750ms)
  steel = color_on(tab, model, wall)
  expect steel.b >= steel.r > 150
  wait(3s)
  lit = color_on(tab, model, wall)
  wait(12s)
  bore = color_on(tab, model, wall)
  expect bore.b > bore.r and lit.r > bore.r + 80
}

test "the nearest glint flares for a moment when a press at two cracks' meeting calls no needle" {
  set_time_limit(5m)
  var page = Twin(7)
  page.rest_near(false_end, 15.0)
  page.player.ask(:pierce)
  glint =
    page.player.game.cheese.wander.place_of(page.player.game.flare?.spot else panic("one flares"))

  // This is on an arm of the star once that has swelled.
  star = TestColor { r: 255, g: 244, b: 192, a: 255 }
  arm = glint + vec2(0.0, 22.0)
  expect page.color_of(arm) != star
  page.player.wait(0.5)
  expect page.color_of(arm) == star
  page.player.wait(2.0)
  expect page.color_of(arm) != star and page.color_of(glint) == star
}

test "pulled back, the hint is clear of the window, its light on the floor, and the buttons" {
  set_time_limit(2m)
  tab = open_wheel()
  drift_in(tab)
  tab.press("z")
  wait(2s)
  for (width, height) in [(1280, 800), (1920, 1080), (1024, 768), (800, 390), (390, 800)] {
    tab.resize(width, height)
    wait(250ms)
    frame = Camera {}.frame(vec2(F64(width), F64(height)))
    hint = tab.bounding_box(css(".hint", text: "Click or tap a place in the window to go there."))
    (near, far) = (
      frame.to_wheel(vec2(hint.x, hint.y)),
      frame.to_wheel(vec2(hint.x + hint.width, hint.y + hint.height)),
    )

    // The rind is 1310 from the middle, and the light lies from 1305 to 1715 below it.
    expect vec2(0.0.clamp(near.x, far.x), 0.0.clamp(near.y, far.y)).length() > 1310.0
    expect far.y < 1305.0 or near.y > 1715.0
    for other in tab.bounding_boxes(css(".plaque")) { expect not hint.overlaps(other) }
  }
}
