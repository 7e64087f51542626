// A stand-in for a person, for the tests and for slow/every_wheel.stet. The page doesn't use it.
// It knows the maze, but only asks what a mouse or a finger on the screen could.
import vectors { vec2 }
import ../play/game { Game, Request }
import ../rules/grid { Point }
import ../rules/maze { way_to }
import ../rules/wander { Wander }
import ../wheel/wheel { WheelNumber }

pub const frames_a_second = 4
const seconds_of_patience = 900.0
const spots_ahead = 8

pub type Hand = mouse | finger

pub type Move = ask(Request) | pass(frames: Int)

// The moves are kept, so that a test can make them again on the page.
pub data Player { game: Game, hand: Hand, moves: List<Move> = [] }

// A mouse is on a desk, and a finger is on a phone.
pub fn Player.new(number: WheelNumber, hand: Hand) -> Player {
  screen = if hand == :mouse { vec2(1280.0, 800.0) } else { vec2(360.0, 740.0) }
  Player { game: Game(number, screen), hand }
}

// A tab under test gets frames of no length round each step, so this game has them too.
pub fn Player.ask(edit self, request: Request) {
  @game.advance(0.0, _ => {})
  @game.handle(request)
  @game.advance(0.0, _ => {})
  @moves.push(:ask(request))
}

fn Player.pass_frame(edit self) {
  @game.advance(1.0 / F64(frames_a_second), _ => {})
  if @moves.last() is some(:pass(frames)) {
    @moves[@moves.size - 1] = :pass(frames + 1)
  } else {
    @moves.push(:pass(1))
  }
}

pub fn Player.wait(edit self, seconds: F64) {
  end = @game.seconds + seconds
  while @game.seconds < end { @pass_frame() }
}

fn Player.has_given_up(self) -> Bool { @game.seconds > seconds_of_patience }

// This and the next two return false if the player gives up.
pub fn Player.open_every_chamber(edit self) -> Bool {
  while @game.cheese.wander.open_chambers.size < @game.wheel.chambers.size {
    if not @pierce_nearest((wander, end) => wander.is_sealed_beyond(end)) { return false }
  }

  true
}

pub fn Player.pierce_nearest(edit self, is_wanted: fn(Wander, Size) -> Bool) -> Bool {
  if not @go_to_nearest(is_wanted) { return false }
  @pierce()
  not @has_given_up()
}

// Pierces any wall that's in the way.
pub fn Player.go_to_nearest(edit self, is_wanted: fn(Wander, Size) -> Bool) -> Bool {
  if @game.camera.is_pulled_back() {
    @ask(:switch_view)
    @wait(2.0)
  }

  while not @has_given_up() {
    wander = @game.cheese.wander
    way = way_to(wander.maze.spots, wander.at, spot => is_wanted(wander, spot)) else break
    if way.is_empty() { return true }
    if @goal_along(way) is some(goal) { @drift_to(goal) } else { @pierce() }
  }

  false
}

// A spot that's a little way ahead and in sight, or none if a wall comes first.
fn Player.goal_along(self, way: [Size]) -> Size? {
  wander = @game.cheese.wander
  var goal: Size? = none
  for spot in way[..min(way.size, spots_ahead)] {
    if not wander.can_pass(goal else wander.at, spot) { break }
    if not @game.frame().shows(wander.place_of(spot), 0.0) { break }
    goal = spot
  }

  goal
}

// The player holds each aim until the breath rests.
fn Player.drift_to(edit self, goal: Size) {
  @point_at(@pixel_of(goal))
  @pass_frame()
  while @game.breath.next is not none and not @has_given_up() {
    if @hand == :mouse { @point_at(@pixel_of(goal)) }
    @pass_frame()
  }
}

fn Player.pierce(edit self) {
  pixel = @pixel_of(@game.cheese.wander.at)
  @point_at(pixel)
  @ask(if @hand == :mouse { :click(pixel) } else { :tap(pixel) })
  @pass_frame()
  while @game.errand is not :drifting and not @has_given_up() { @pass_frame() }
}

fn Player.point_at(edit self, pixel: Point) {
  @ask(:aim(if @hand == :mouse { :mouse(pixel) } else { :finger(pixel) }))
  if @hand == :finger { @ask(:let_go) }
}

fn Player.pixel_of(self, spot: Size) -> Point {
  place = @game.cheese.wander.place_of(spot)
  if not @game.frame().shows(place, 0.0) { panic("nobody can point off the screen") }
  @game.frame().to_screen(place).map(F64.round)
}
