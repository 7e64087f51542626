// Makes a whole wheel from its number. The same number always gives the same wheel.
import random
import ../rules/maze { Maze, Spot }
import ./cracks { Seam, find_cracks }
import ./curds { Chamber, pack }
import ./tracery { design_rings }

pub const wheel_count = 999

pub type WheelNumber = Int where 1 <= it <= wheel_count

pub data Wheel {
  number: WheelNumber,
  chambers: List<Chamber>,
  // For each chamber, the seams that are open to the air.
  open_seams: List<List<Seam>>,
  maze: Maze,
}

// Returns none if some part of the wheel would be out of reach.
pub fn Wheel.checked(number: WheelNumber) -> Wheel? {
  var rng = random.new(number), chambers = List<Chamber>()
  for i, ring in design_rings(edit rng) { chambers.append(pack(ring, i % 2 == 1, edit rng)) }

  var spots = List<Spot>(), open_seams = List<List<Seam>>()
  for i, chamber in chambers {
    found = find_cracks(chamber, u8(i))
    first = spots.size
    for spot in found.spots {
      spots.push(Spot { ..spot, cracks: spot.cracks.map(to => Size(first + to)) })
    }

    open_seams.push(found.seams)
  }

  for i in 0..spots.size {
    if spots[i].is_dead_end() { spots[i].beyond = nearest_over_wall(spots[i], spots) }
  }

  Wheel { number, chambers, open_seams, maze: try Maze.checked(spots) }
}

fn nearest_over_wall(end: Spot, spots: [Spot]) -> Size? {
  var nearest: Size? = none, least = F64.infinity()
  for i, spot in spots {
    apart = (spot.at - end.at).length_squared()
    if spot.chamber != end.chamber and apart < least { (nearest, least) = (i, apart) }
  }

  nearest
}
