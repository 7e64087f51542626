// Playing a game with no page, on a screen of 1280 by 800.
import vectors { vec2 }
import ../play/game { Game, drift_in_at_once }
import ../rules/grid { Point }
import ../wheel/shapes { distance }
import ../wheel/wheel { WheelNumber }

// Two cracks meet here at a wall of wheel 7.
pub const false_end: Point = vec2(433.0, -818.0)

pub fn close_game(number: WheelNumber = 1) -> Game {
  var game = Game(number, vec2(1280.0, 800.0))
  drift_in_at_once(edit game)
  game
}

// Lets whole frames pass until this long has gone by, and checks the breath after each.
pub fn pass(edit game: Game, seconds: F64, frame_rate: F64 = 10.0) {
  for _ in 0..((seconds * frame_rate).ceil().to_int() else panic("it's a number")) {
    game.advance(1.0 / frame_rate, _ => {})
    expect_on_its_way(game)
  }
}

// The breath is on its spot, or on the line from there to one that a crack or a bore leads to.
fn expect_on_its_way(game: Game) {
  wander = game.cheese.wander
  (from, to) = (wander.spot().at, wander.place_of(game.breath.next else wander.at))
  expect (distance(from, game.breath.at) + distance(game.breath.at, to)).is_near(
    distance(from, to),
    1e-6,
  )
  if game.breath.next is some(next) { expect wander.can_pass(wander.at, next) }
}

// These two send all that the controls do.
pub fn click(edit game: Game, pixel: Point) {
  game.handle(:aim(:mouse(pixel)))
  game.handle(:click(pixel))
}

pub fn tap(edit game: Game, pixel: Point) {
  game.handle(:aim(:finger(pixel)))
  game.advance(0.1, _ => {})
  game.handle(:let_go)
  game.handle(:tap(pixel))
}

pub fn pull_back(edit game: Game) {
  game.handle(:switch_view)
  pass(edit game, 3.0)
}

fn hold_up(edit game: Game, seconds: F64) {
  game.handle(:aim(:heading(vec2(0.0, -1.0))))
  pass(edit game, seconds)
  game.handle(:aim(:nowhere))
}

// Wheel 7, with the breath at the top of the heart and a second chamber just opened.
pub fn after_first_piercing() -> Game {
  var game = close_game(7)
  hold_up(edit game, 5.0)
  game.handle(:pierce)
  pass(edit game, 5.0)
  game
}

// The same, but the breath has gone on to the dead end at the top of the second chamber.
pub fn at_second_dead_end() -> Game {
  var game = after_first_piercing()
  hold_up(edit game, 5.0)
  game
}
