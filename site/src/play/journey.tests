import random
import vectors { vec2 }
import ../helpers/cheeses { expect_same_cheese }
import ../helpers/games { at_second_dead_end, click, close_game, pass, pull_back, tap }
import ../trials/player { Player }
import ../wheel/shapes { polar }
import ../wheel/wheel { WheelNumber }
import ./game { Game }
import ./status { status_of }

// These are on the distant window of wheel 7.
const heart: Point = vec2(640.0, 363.0)
const second_hollow: Point = vec2(640.0, 220.0)
const dead_end: Point = vec2(638.0, 180.0)

fn press(edit game: Game, pixel: Point, by_finger: Bool) {
  if by_finger { tap(edit game, pixel) } else { click(edit game, pixel) }
}

fn has_arrived(game: Game) -> Bool {
  game.trip is :staying and game.breath.next is none and game.camera.distance == 0.0
}

fn is_in_hollow_of(game: Game, chamber: u8) -> Bool {
  has_arrived(game) and distance(game.breath.at, game.wheel.chambers[chamber].hollow.at) < 10.0
}

test "a click on the heart goes there, and the breath waits until the mouse is really moved" {
  var game = at_second_dead_end()
  pull_back(edit game)

  // After a reload, a click may be the first that's heard of the mouse.
  if each(true, false) { click(edit game, heart) } else { game.handle(:click(heart)) }
  pass(edit game, 3.0)
  expect is_in_hollow_of(game, 0) and status_of(game).open_count == 2
  game.handle(:aim(:mouse(heart + vec2(each(0.0, 2.0, -5.0), each(0.0, 5.0)))))
  pass(edit game, 10.0)
  expect is_in_hollow_of(game, 0)
  game.handle(:aim(:mouse(vec2(640.0, 20.0))))
  pass(edit game, 2.0)
  expect game.breath.at.y < -150.0
}

test "a mouse that was moved on the way, or a key or a finger that was let go, doesn't steer" {
  var game = at_second_dead_end()
  pull_back(edit game)
  click(edit game, heart)
  pass(edit game, each(0.5, 1.7))
  match each(0..3) {
    0 => game.handle(:aim(:mouse(vec2(640.0, 20.0))))
    1 => tap(edit game, vec2(640.0, 20.0))
    else => for y in [-1.0, 0.0] { game.handle(:aim(:heading(vec2(0.0, y)))) }
  }

  pass(edit game, 5.0)
  expect is_in_hollow_of(game, 0)
}

test "a new key or touch steers from the journey's end, even if it went down on the way" {
  var game = at_second_dead_end()
  pull_back(edit game)
  tap(edit game, heart)
  early = each(0.5, 3.0)
  pass(edit game, early)
  game.handle(
    :aim(if each(true, false) { :heading(vec2(0.0, 1.0)) } else { :finger(vec2(640.0, 780.0)) })
  )
  pass(edit game, 5.0 - early)
  expect game.breath.at.y > 150.0
}

test "a double press on a glint goes to the first place, and only offers the needle" {
  set_time_limit(2m)
  var game = at_second_dead_end()
  pull_back(edit game)
  end = game.cheese.wander.at
  click(edit game, heart)
  pass(edit game, 3.0)
  pull_back(edit game)
  by_finger = each(false, true)
  press(edit game, dead_end, by_finger)
  pass(edit game, each(0.0, 0.2, 0.8))
  press(edit game, each(dead_end, heart), by_finger)
  pass(edit game, 2.1)
  expect has_arrived(game) and game.cheese.wander.at == end and status_of(game).hint == :pierce
  pass(edit game, 10.0)
  expect game.cheese.wander.at == end and game.needles.size == 1
  game.handle(:pierce)
  pass(edit game, 5.0)
  expect status_of(game).open_count == 3
}

// A game that's pulled back, with this many chambers open.
fn opened(number: WheelNumber, chamber_count: Int) -> Game {
  var player = Player(number, :mouse)
  while player.game.cheese.wander.open_chambers.size < chamber_count {
    expect player.pierce_nearest((wander, end) => wander.is_sealed_beyond(end))
  }

  pull_back(edit player.game)
  player.game
}

test "a press anywhere on the glass ends at the nearest spot of any open chamber, and opens none" {
  set_time_limit(5m)
  (number, chamber_count) = each((2, 25), (7, 3), (44, 12))
  var game = opened(number, chamber_count), rng = random.new(number)
  before = copy game.cheese.wander
  for round in 0..20 {
    place = polar(1199.0 * rng.float().sqrt(), 6.3 * rng.float())
    press(edit game, game.frame().to_screen(place), round % 2 == 0)
    pass(edit game, 3.0, frame_rate: 4.0)
    expect has_arrived(game) and game.cheese.wander.bores == before.bores
    expect distance(game.frame().middle, game.breath.at) < 5.0
    for spot in before.maze.spots {
      if before.open_chambers.has(spot.chamber) {
        expect distance(spot.at, place) >= distance(game.breath.at, place) - 1e-6
      }
    }

    pull_back(edit game)
  }
}

test "from the very top to the very bottom takes under three seconds, and the view never cuts" {
  set_time_limit(5m)
  var game = opened(7, 37)
  click(edit game, game.frame().to_screen(vec2(0.0, -1115.0)))
  pass(edit game, 3.0)
  expect game.breath.at.y.is_near(-1115.0, 10.0)

  // The view may be only just pulled back.
  game.handle(:zoom(each(0.33, 0.1)))
  pass(edit game, 3.0)
  bottom = vec2(0.0, 1115.0)
  click(edit game, game.frame().to_screen(bottom))
  for _ in 0..3 * 60 {
    before = game.frame()
    pass(edit game, 1.0 / 60.0, frame_rate: 60.0)
    expect distance(before.to_screen(bottom), game.frame().to_screen(bottom)) < 25.0
    expect 1.0 <= game.frame().scale / before.scale < 1.03
    expect game.trip is not :under_way(_) or status_of(game).hint == :quiet
  }

  expect has_arrived(game) and distance(game.breath.at, bottom) < 10.0
}

test "a piercing is finished first, and the place may be in the chamber that it opens" {
  var game = at_second_dead_end()
  pull_back(edit game)
  wander = game.cheese.wander
  third = wander.maze.spots[wander.spot().beyond else panic("it's a dead end")].chamber
  (end, hollow) = (game.breath.at, game.frame().to_screen(game.wheel.chambers[third].hollow.at))
  game.handle(:pierce)
  pass(edit game, each(0.0, 0.5))
  click(edit game, hollow)
  pass(edit game, 0.3)
  click(edit game, each(heart, vec2(100.0, 400.0)))
  while game.errand is not :drifting {
    expect game.breath.at == end and game.camera.distance == 1.0
    pass(edit game, 0.1)
  }

  expect status_of(game).open_count == 3
  pass(edit game, 3.0)
  expect is_in_hollow_of(game, third) and game.needles.size == 2
}

test "while the needle comes, a later press takes the first's place, and drifting in calls it off" {
  var game = at_second_dead_end()
  pull_back(edit game)
  end = game.cheese.wander.at
  game.handle(:pierce)
  click(edit game, heart)
  pass(edit game, 1.2)
  goes_on = each(true, false)
  if goes_on { click(edit game, second_hollow) } else { game.handle(:switch_view) }
  pass(edit game, 5.0)
  expect status_of(game).open_count == 3
  expect if goes_on { is_in_hollow_of(game, 1) } else { game.cheese.wander.at == end }
}

test "on the way the needle can't be called, and pulling back stops the breath" {
  var game = at_second_dead_end()
  pull_back(edit game)
  click(edit game, heart)
  game.advance(0.0, _ => {})
  game.handle(:pierce)
  pass(edit game, 0.3)
  pull_back(edit game)
  rest = game.breath.at
  expect -600.0 < rest.y < -300.0
  game.handle(:switch_view)
  pass(edit game, 5.0)
  expect has_arrived(game) and game.breath.at == rest and game.needles.size == 1
}

test "a breath that's between two spots sets off from there, forward or back" {
  var game = close_game(7)
  game.handle(:aim(:heading(vec2(0.0, -1.0))))
  pass(edit game, 1.5)
  expect game.breath.next is not none
  game.handle(:switch_view)
  place = each(vec2(0.0, 0.0), game.cheese.wander.spot().at, vec2(0.0, -230.0))
  click(edit game, game.frame().to_screen(place))

  // The key is still down, but it isn't a new one.
  pass(edit game, 5.0)
  expect has_arrived(game) and distance(game.breath.at, place) < 10.0
}

test "a press on the welcome only drifts in" {
  var game = Game(7, vec2(1280.0, 800.0))
  pass(edit game, 1.0)
  press(edit game, vec2(640.0, 320.0), each(true, false))
  pass(edit game, 10.0)
  expect has_arrived(game) and not game.has_stepped()
}

test "a press that was made while a wander was being fetched only drifts in, and its needle comes" {
  var saved = at_second_dead_end()
  pull_back(edit saved)
  var game = Game.resumed(7, saved.cheese.diary.marks, saved.screen) else panic("it's a real walk")
  click(edit game, heart)
  game.handle(:pierce)
  pass(edit game, 5.0)
  expect has_arrived(game) and game.breath.at == saved.breath.at
  expect status_of(game).open_count == 3
}

test "a wander of journeys comes back cell for cell, even if it's saved on the way" {
  set_time_limit(5m)
  var game = opened(7, 6), rng = random.new(7)
  for round in 0..30 {
    click(edit game, game.frame().to_screen(polar(900.0 * rng.float(), 6.3 * rng.float())))
    pass(edit game, if round % 3 == 0 { 0.5 } else { 3.0 })
    if round % 5 == 4 {
      back = Game.resumed(7, game.cheese.diary.marks, game.screen) else panic("it's a real walk")
      expect_same_cheese(back.cheese, game.cheese)
    }

    pull_back(edit game)
  }
}
