// Blue never fades on the canvas either.
import test_tabs
import vectors { vec2 }
import ./helpers/likeness { samples_of }
import ./helpers/twin { Twin }
import ./helpers/visit { is_cobalt }
import ./play/camera { Frame }
import ./rules/grid { Point }
import ./rules/wander { Wander }
import ./wheel/shapes { distance, distance_to_edge }

with test_tabs

// How much red and green each place has. It takes the lesser of two looks, since a mote of dust may
// be passing at one of them.
fn paleness(edit page: Twin, places: [Point]) -> List<Int> {
  var least = List.filled(places.size, 2 * 255)
  for _ in 0..2 {
    page.player.wait(1.0)
    for i, place in places {
      color = page.color_of(place)
      least[i] = min(least[i], color.r + color.g)
    }
  }

  least
}

fn most_faded(before: [Int], after: [Int]) -> Int {
  List.filled_by(before.size, i => after[i] - before[i]).max() else panic("there are no places")
}

// Each of the two colors may be rounded the other way.
const rounding = 2

test "blue only deepens from sea green to cobalt, and is as deep after a shaft as before it" {
  set_time_limit(10m)
  var page = Twin(1)
  expect page.player.go_to_nearest((wander, spot) => wander.can_pierce(spot))
  page.player.ask(:aim(:nowhere))
  page.player.wait(4.0)
  places = page.compare().filter(sample => sample.look == :sea_green).map(sample => sample.place)
  expect places.size >= 20

  var deepest = paleness(edit page, places)
  for _ in 0..26 {
    now = paleness(edit page, places)
    expect most_faded(deepest, now) <= rounding
    for i, pale in now { deepest[i] = min(deepest[i], pale) }
  }

  for place in places { expect is_cobalt(page.color_of(place)) }

  expect page.player.pierce_nearest((wander, spot) => wander.can_pierce(spot))
  page.player.wait(2.0)
  expect most_faded(deepest, paleness(edit page, places)) > 50
  page.player.wait(10.0)
  expect most_faded(deepest, paleness(edit page, places)) <= rounding
}

// With all of wheel 1 pierced, this is the crack that has the most light over it.
const crossing: Point = vec2(-344.0, 775.0)

// Whether a shaft through this dead end would pass near the crossing.
fn would_light_crossing(wander: Wander, end: Size) -> Bool {
  if not wander.can_pierce(end) { return false }
  here = wander.place_of(end)
  there = wander.place_of(wander.maze.spots[end].beyond else panic("it's a dead end"))
  outward = (there - here).normalize_or_zero()
    * if there.length() > here.length() { 1.0 } else { -1.0 }
  distance_to_edge([here - outward * 150.0, here + outward * 2000.0], crossing) < 90.0
}

test "ripe blue is still cobalt where many shafts have crossed" {
  set_time_limit(20m)
  var page = Twin(1)
  page.resize(800, 600)
  for end in 0..page.player.game.wheel.maze.spots.size {
    while would_light_crossing(page.player.game.cheese.wander, end) {
      expect page.player.pierce_nearest(would_light_crossing)
    }
  }

  page.rest_near(crossing, 2.0)
  expect page.player.go_to_nearest(
    (wander, spot) => distance(wander.place_of(spot), crossing) > 130.0
  )
  page.player.ask(:aim(:nowhere))
  page.player.wait(65.0)

  needles = copy page.player.game.needles
  expect needles.count(needle => distance_to_edge([needle.entry, needle.tip], crossing) < 120.0)
    >= 7
  expect page.compare().count(sample => sample.look == :cobalt) >= 50

  beneath = Frame { ..page.player.game.frame(), middle: crossing, size: vec2(110.0, 110.0) }
  ripe = samples_of(page.player.game, beneath).filter(sample => sample.look == :cobalt)
  expect ripe.size >= 12
  for sample in ripe {
    color = page.color_of(sample.place)
    expect is_cobalt(color) and color.b > color.r + 80
  }
}
