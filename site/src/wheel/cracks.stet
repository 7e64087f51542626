// Finds the seams between a chamber's curds, and strings spots along those that air can follow.
import ../rules/grid { Point }
import ../rules/maze { Spot }
import ./curds { Chamber, Curd }
import ./shapes { distance, points_along }
import ./tracery { glass_radius, wall_width }

const spot_spacing = 9.0
const longest_hop = 26.0

// A crack ends this far from the middle of a wall.
const wall_clearance = wall_width / 2.0 + 5.0

// Two curds, by their positions in the chamber's list, with the lesser first.
pub type Seam = (Int, Int)

// A chamber's spots, of which the first is in its hollow, and the seams that they lie on.
pub data Cracks { spots: List<Spot> = [], seams: List<Seam> = [] }

// The points along each seam that might be a crack.
pub type Lines = Map<Seam, List<Point>>

pub fn find_lines(chamber: Chamber) -> Lines {
  var lines = Lines()
  for second in 0..chamber.curds.size {
    for first in 0..second {
      points = points_of_crack(chamber, (first, second))
      if points.size > 1 { lines[(first, second)] = points }
    }
  }

  lines
}

pub fn Cracks.new(lines: Lines, chamber: Chamber, number: u8) -> Cracks {
  var cracks = Cracks {}, first_spots = Map<Seam, Size>()
  cracks.spots.push(Spot { at: chamber.hollow.at, chamber: number, is_in_hollow: true })
  for seam, points in lines { first_spots[seam] = cracks.string(points, chamber, number) }

  cracks.join_across_hollow()

  // A seam that doesn't connect with the hollow stays shut.
  reached = cracks.reached_from_hollow()
  first_spots.retain((_, spot) => reached.has(spot))
  Cracks { spots: renumbered(cracks.spots, reached), seams: first_spots.keys() }
}

// The part of the line between two curds that no third curd is nearer to.
fn ends_of(seam: Seam, curds: [Curd]) -> (Point, Point)? {
  (a, b) = (curds[seam.0].middle, curds[seam.1].middle)
  middle = a.mix(b, 0.5)
  along = (try (b - a).normalize()).perpendicular()
  var from = -300.0, to = 300.0
  for i, other in curds {
    if i == seam.0 or i == seam.1 { continue }
    facing = other.middle - a
    limit = (a.mix(other.middle, 0.5) - middle).dot(facing) / along.dot(facing)
    if along.dot(facing) > 0.0 { to = min(to, limit) } else { from = max(from, limit) }
  }

  if from < to { (middle + along * from, middle + along * to) } else { none }
}

// A seam that runs into the rind has none, since there's no chamber to open at its end.
fn points_of_crack(chamber: Chamber, seam: Seam) -> List<Point> {
  (from, to) = ends_of(seam, chamber.curds) else return []
  points =
    points_along(from, to, spot_spacing).filter(point => chamber.depth_of(point) > wall_clearance)
  rind = glass_radius - wall_clearance - 1.5 * spot_spacing
  if points.any(point => point.length() > rind) { return [] }
  points.map(point => chamber.bend(point))
}

// Adds a line of spots, and returns the first. Where cracks meet, they share a spot.
fn Cracks.string(edit self, points: [Point], chamber: Chamber, number: u8) -> Size {
  var line = List<Size>()
  for at in points {
    if @spots.find_where(spot => (spot.at - at).length_squared() < 1e-6) is some(shared) {
      line.push(shared)
    } else {
      line.push(@spots.size)
      is_in_hollow = distance(at, chamber.hollow.at) < chamber.hollow.radius
      @spots.push(Spot { at, chamber: number, is_in_hollow })
    }
  }

  for i in 1..line.size { @join(line[i - 1], line[i]) }
  line[0]
}

fn Cracks.join(edit self, a: Size, b: Size) {
  if a == b or @spots[a].cracks.has(b) { return }
  @spots[a].cracks.push(b)
  @spots[b].cracks.push(a)
}

// A hollow is open air, so a breath can cross it in any direction. It does so in short hops, since
// it only turns or stops at a spot.
fn Cracks.join_across_hollow(edit self) {
  for b in 0..@spots.size {
    if not @spots[b].is_in_hollow { continue }
    for a in 0..b {
      if @spots[a].is_in_hollow and distance(@spots[a].at, @spots[b].at) < longest_hop {
        @join(a, b)
      }
    }
  }
}

// Numbers the spots in the order that they're reached.
fn Cracks.reached_from_hollow(self) -> Map<Size, Size> {
  var numbers = Map<Size, Size>()
  var waiting: List<Size> = [0]
  while waiting.pop() is some(spot) {
    if numbers.has(spot) { continue }
    numbers[spot] = numbers.size
    waiting.extend(@spots[spot].cracks)
  }

  numbers
}

fn renumbered(spots: [Spot], numbers: Map<Size, Size>) -> List<Spot> {
  numbers.keys().map(spot => Spot {
    ..spots[spot],
    cracks: spots[spot].cracks.filter_map(to => numbers.get(to)),
  })
}
