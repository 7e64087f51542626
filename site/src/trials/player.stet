// A stand-in for a person, for the tests and for slow/every_wheel.stet. The page doesn't use it.
// It knows the maze, but only asks what a mouse or a finger on the screen could.
import vectors { vec2 }
import ../play/game { Game }
import ../rules/grid { Point }
import ../rules/maze { way_to }

const seconds_a_frame = 0.25
const seconds_of_patience = 900.0
const spots_ahead = 8

pub type Hand = mouse | finger

pub fn Hand.screen(self) -> Point {
  if self == :mouse { vec2(1280.0, 800.0) } else { vec2(360.0, 740.0) }
}

// Returns false if the player gives up.
pub fn open_every_chamber(edit game: Game, hand: Hand) -> Bool {
  if game.camera.is_pulled_back() { game.handle(:switch_view) }
  while game.camera.distance > 0.0 { pass_frame(edit game) }

  while game.cheese.wander.open_chambers.size < game.wheel.chambers.size {
    if game.seconds > seconds_of_patience { return false }
    if next_goal(game) is some(goal) {
      drift_to(edit game, goal, hand)
    } else {
      pierce(edit game, hand)
    }
  }

  true
}

// A spot in sight, on the way to the nearest sealed chamber. It's none if a wall comes first.
fn next_goal(game: Game) -> Size? {
  wander = game.cheese.wander
  way = way_to(wander.maze.spots, wander.at, spot => wander.is_sealed_beyond(spot))
    else panic("something is sealed")
  var goal: Size? = none
  for spot in way[..min(way.size, spots_ahead)] {
    if not wander.can_pass(goal else wander.at, spot) { break }
    if not game.frame().shows(wander.place_of(spot), 0.0) { break }
    goal = spot
  }

  goal
}

// The player holds each aim until the breath rests.
fn drift_to(edit game: Game, goal: Size, hand: Hand) {
  point_at(edit game, goal)
  if hand == :finger { game.handle(:let_go) }
  pass_frame(edit game)
  while game.breath.next is not none and game.seconds <= seconds_of_patience {
    if hand == :mouse { point_at(edit game, goal) }
    pass_frame(edit game)
  }
}

fn point_at(edit game: Game, spot: Size) {
  place = game.cheese.wander.place_of(spot)
  if not game.frame().shows(place, 0.0) { panic("nobody can point off the screen") }
  game.handle(:aim(:pixel(game.frame().to_screen(place))))
}

fn pierce(edit game: Game, hand: Hand) {
  pixel = game.frame().to_screen(game.breath.at)
  game.handle(if hand == :mouse { :click(pixel) } else { :tap(pixel) })
  pass_frame(edit game)
  while game.errand is not :drifting and game.seconds <= seconds_of_patience {
    pass_frame(edit game)
  }
}

fn pass_frame(edit game: Game) {
  game.advance(seconds_a_frame, _ => {})
}
