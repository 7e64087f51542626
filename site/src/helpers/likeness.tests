// Compares a picture with the mold, wherever there's plain glass that should have one clear look.
import test_tabs { TestColor }
import vectors { vec2 }
import ../play/camera { Frame }
import ../play/game { Game }
import ../rules/grid { Point, cell_at }
import ../rules/mold { ticks_to_ripen }
import ../wheel/panes { outline_of_pane }
import ../wheel/shapes { distance, distance_to_edge, is_inside }
import ./visit { is_cobalt, is_curd, is_sea_green }

pub type Look = sealed | bare | sea_green | cobalt

pub data Sample { place: Point, chamber: u8, look: Look }

fn has_look(color: TestColor, look: Look) -> Bool {
  match look {
    :sealed => color.r < 215 and color.r > color.g + 15 and color.g > color.b + 25
    :bare => is_curd(color)
    :sea_green => is_sea_green(color)
    :cobalt => is_cobalt(color)
  }
}

// Returns the places that it compared, so that a test can say how many it needs.
pub fn expect_likeness(game: Game, frame: Frame, color_at: fn(Point) -> TestColor) -> List<Sample> {
  compared = samples_of(game, frame)
  var unlike = List<(Sample, TestColor)>()
  for sample in compared {
    color = color_at(frame.to_screen(sample.place))
    if has_look(color, sample.look) { continue }

    // That may be the gleam of a bubble or a mote, so look just beside it.
    beside = color_at(frame.to_screen(sample.place + vec2(2.0, 2.0)))
    if not has_look(beside, sample.look) { unlike.push((sample, color)) }
  }

  expect unlike == []
  compared
}

// Some places for each look that each chamber has.
pub fn samples_of(game: Game, frame: Frame) -> List<Sample> {
  panes = List.filled_by(game.wheel.chambers.size, number => {
    chamber = game.wheel.chambers[number]
    List.filled_by(
      chamber.curds.size,
      curd => outline_of_pane(chamber, curd, game.wheel.open_seams[number]),
    )
  })

  var samples = List<Sample>()
  for _, group in candidates(game, frame) {
    plain = spread_through(group, if group[0].look == :sealed { 40 } else { 400 })
      .filter(sample => is_plain_glass(sample, panes[sample.chamber], game, frame))
    samples.append(spread_through(plain, 30))
  }

  samples
}

fn spread_through(samples: [Sample], most: Int) -> List<Sample> {
  count = min(samples.size, most)
  List.filled_by(count, i => samples[i * samples.size / count])
}

fn candidates(game: Game, frame: Frame) -> Map<(u8, Look), List<Sample>> {
  var groups = Map<(u8, Look), List<Sample>>()
  for y in -1200..1200 by 10 {
    for x in -1200..1200 by 10 {
      place = vec2(F64(x), F64(y))
      chamber = game.cheese.mold.paste.chambers[cell_at(place)]
      if chamber >= game.wheel.chambers.size or not frame.shows(place, -blur_in(frame)) { continue }
      look = look_around(place, blur_in(frame), chamber, game) else continue
      groups.get_or_insert((chamber, look), []).push(Sample { place, chamber, look })
    }
  }

  groups
}

// How far from a place its pixel may take some color.
fn blur_in(frame: Frame) -> F64 { 2.0 + 1.0 / frame.scale }

// This is none at the edge of the blue, and where it's thin or half ripe.
fn look_around(place: Point, blur: F64, chamber: u8, game: Game) -> Look? {
  if not game.cheese.wander.open_chambers.has(chamber) { return :sealed }
  mold = game.cheese.mold
  cells =
    List.filled_by(25, i => cell_at(place + vec2(F64(i % 5 - 2), F64(i / 5 - 2)) * (blur / 2.0)))
  if cells.all(cell => mold.vigor[cell] == 0) { return :bare }
  if cells.any(cell => mold.vigor[cell] <= 150) { return none }
  if cells.all(cell => mold.ripeness(cell) == ticks_to_ripen) { return :cobalt }
  if cells.all(cell => mold.ripeness(cell) < ticks_to_ripen / 6) { :sea_green } else { none }
}

// Whether a place is clear of the lead, the walls, the breath and the glints.
fn is_plain_glass(sample: Sample, panes: [List<Point>], game: Game, frame: Frame) -> Bool {
  (place, blur) = (sample.place, blur_in(frame))
  sign_radius = max(45.0, 11.0 / frame.scale)
  distance(place, game.breath.at) > max(55.0, 30.0 / frame.scale)
    and game.wheel.chambers[sample.chamber].depth_of(place) > 33.0 + blur
    and distance(place, game.wheel.chambers[sample.chamber].hollow.at)
      > game.wheel.chambers[sample.chamber].hollow.radius + 3.0 + blur
    and panes.any(pane => is_inside(pane, place) and distance_to_edge(pane, place) > 6.0 + blur)
    and game.wheel.maze.spots.all(
      spot => not spot.is_dead_end() or distance(spot.at, place) > sign_radius
    )
}
