// What a click, a tap or the needle's key means, as the game stands. Nothing here changes it.
import ../rules/grid { Point }
import ../wheel/shapes { distance }
import ../wheel/tracery { glass_radius }
import ./doubles { is_busy_with_press }
import ./game { Game }
import ./steering { dead_end_near, dead_end_reach, route_toward }

// Cracks that meet this near the middle of a wall look as if they end there.
const wall_side = 45.0

// A press this near a spot was aimed at it.
const press_reach = 2.0 * dead_end_reach

pub type Meaning =
  | nothing
  | drift_in
  | go_to(place: Point)
  | pierce(end: Size)
  // The needle was asked for with no dead end at hand.
  | miss
  // A spot was pressed that only looks like a dead end.
  | false_end(spot: Size)

pub fn meaning_of_key(game: Game) -> Meaning {
  if game.trip is :under_way(_) { return :nothing }
  if game.dead_end_at_hand() is some(end) { :pierce(end) } else { :miss }
}

// At a dead end, a click anywhere pierces it. A tap doesn't, since that's how a finger steers.
pub fn meaning_of_press(game: Game, pixel: Point, is_click: Bool) -> Meaning {
  if is_busy_with_press(game.trip, game.camera, game.seconds) { return :nothing }
  place = game.frame().to_wheel(pixel)
  if game.camera.is_pulled_back() { return meaning_from_afar(game, place) }
  if is_click and game.dead_end_at_hand() is some(end) { return :pierce(end) }
  meaning_up_close(game, place)
}

fn meaning_from_afar(game: Game, place: Point) -> Meaning {
  is_on_glass = game.has_begun and game.has_been_shown and place.length() < glass_radius
  if is_on_glass { :go_to(place) } else { :drift_in }
}

// It pierces the dead end that the breath is at, or the one that was pressed, unless it draws the
// breath away from there.
fn meaning_up_close(game: Game, place: Point) -> Meaning {
  wander = game.cheese.wander
  goal = route_toward(wander, place).last() else wander.at
  if dead_end_near(wander, goal) is some(end)
      and (game.dead_end_at_hand() == end or distance(place, wander.place_of(end)) < press_reach) {
    :pierce(end)
  } else if goal == wander.at {
    :miss
  } else if is_by_wall(game, goal) and distance(place, wander.place_of(goal)) < press_reach {
    :false_end(goal)
  } else {
    :nothing
  }
}

fn is_by_wall(game: Game, number: Size) -> Bool {
  spot = game.wheel.maze.spots[number]
  game.wheel.chambers[spot.chamber].depth_of(spot.at) < wall_side
}
