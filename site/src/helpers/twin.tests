// The page, and beside it a second game that says what the page should show.
import test_tabs { BrowserTab, TestColor, open_blank_tab, wait }
import vectors { vec2 }
import ../rules/grid { Point }
import ../trials/player { Player, frames_a_second }
import ../wheel/shapes { distance, origin }
import ../wheel/wheel { WheelNumber }
import ./likeness { Look, Sample, expect_likeness }
import ./visit { canvas }

pub data Twin { tab: BrowserTab, player: Player }

pub fn Twin.new(number: WheelNumber) -> Twin {
  tab = open_blank_tab()
  tab.set_frame_rate(frames_a_second)
  tab.visit("/?wheel={number}")
  Twin { tab, player: Player(number, :mouse) }
}

// Does on the page all that the player has done since the last time, frame for frame.
pub fn Twin.catch_up(edit self) {
  for move in replace(edit @player.moves, []) {
    match move {
      :pass(frames) => wait(1s * frames / frames_a_second)
      :ask(:switch_view) => @tab.press("z")
      // An arrow key that's let go at once leaves the breath with nowhere to go.
      :ask(:aim(:nowhere)) => @tab.press("up")
      :ask(:aim(:mouse(pixel))) => @tab.point_at(canvas, pixel.x, pixel.y)
      :ask(:aim(:heading(way))) if way == vec2(0.0, -1.0) => @tab.key_down("up")
      :ask(:keep_heading(way)) if way == origin => @tab.key_up("up")
      :ask(:click(_)) => {
        @tab.pointer_down()
        @tab.pointer_up()
      }
      :ask(:pierce) => @tab.press("p")
      else => panic("a twin only has a mouse and a few keys")
    }
  }
}

pub fn Twin.resize(edit self, width: Int, height: Int, pixel_ratio: F64 = 1.0) {
  @catch_up()
  @tab.resize(width, height, pixel_ratio: pixel_ratio)
  @player.game.screen = vec2(F64(width), F64(height))
  @player.wait(0.25)
}

pub fn Twin.color_of(edit self, place: Point) -> TestColor {
  @catch_up()
  pixel = @player.game.frame().to_screen(place)
  @tab.color_at(canvas, pixel.x, pixel.y)
}

// Expects the canvas to show the second game's mold, and returns the places that it compared.
pub fn Twin.compare(edit self) -> List<Sample> {
  @catch_up()
  expect_likeness(
    @player.game,
    @player.game.frame(),
    pixel => @tab.color_at(canvas, pixel.x, pixel.y),
  )
}

// There's ripe blue in the heart and in chamber 2, and some round that chamber's hollow that has
// just woken. It's all off to one side, so that a picture that's turned or mirrored doesn't match.
pub fn after_a_wander() -> Twin {
  var twin = Twin(2)
  twin.rest_near(vec2(344.0, -345.0), 65.0)
  twin.rest_near(vec2(403.0, -403.0), 1.5)
  twin.rest_near(vec2(215.0, -440.0), 1.0)
  twin
}

pub fn Twin.rest_near(edit self, place: Point, seconds: F64) {
  expect @player.go_to_nearest((wander, spot) => distance(wander.place_of(spot), place) < 15.0)
  @player.ask(:aim(:nowhere))
  @player.wait(seconds)
}

// A comparison that found no places of some kind would pass whatever was painted there.
pub fn expect_whole_wander(compared: [Sample]) {
  for look in [Look.bare, :sea_green, :cobalt] {
    expect compared.count(sample => sample.chamber == 2 and sample.look == look) >= 5
  }

  expect compared.count(sample => sample.chamber == 0) >= 5
  expect compared.count(sample => sample.look == :sealed) >= 20
}
