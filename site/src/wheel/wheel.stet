// Makes a whole wheel from its number. The same number always gives the same wheel.
import random { Rng }
import ../rules/maze { Maze, Spot }
import ./bores { can_bore }
import ./cracks { Cracks, Lines, Seam, find_lines }
import ./curds { Chamber, pack }
import ./tracery { design_rings }

pub const wheel_count = 999

pub type WheelNumber = Int where 1 <= it <= wheel_count

pub type Wheel {
  pub readonly number: WheelNumber,
  pub readonly chambers: List<Chamber>,
  // For each chamber, the seams that are open to the air.
  pub readonly open_seams: List<List<Seam>>,
  pub readonly maze: Maze,
}
  // So a breath that can reach every spot can reach every chamber.
  claim every chamber in 0..@chambers.size {
    any spot in @maze.spots { spot.chamber == chamber }
  }
  claim every spot in @maze.spots { not has_bad_bore(spot, @maze.spots, @chambers) }

fn has_bad_bore(end: Spot, spots: [Spot], chambers: [Chamber]) -> Bool {
  end.beyond is some(beyond) and not can_bore(end, spots[beyond], chambers)
}

// A few designs leave some spot out of reach. Those are thrown away, and the next one is tried.
pub fn Wheel.new(number: WheelNumber) -> Wheel {
  var rng = random.new(number)
  loop {
    if design(number, edit rng) is some(wheel) { return wheel }
  }
}

fn design(number: WheelNumber, edit rng: Rng) -> Wheel? {
  var chambers = List<Chamber>()
  for i, ring in design_rings(edit rng) { chambers.append(pack(ring, i % 2 == 1, edit rng)) }

  // A crack whose end would need a bad bore is shut, which may leave new dead ends.
  var lines = chambers.map(find_lines)
  loop {
    found = List.filled_by(chambers.size, i => Cracks(lines[i], chambers[i], u8(i)))
    spots = all_spots(found)
    bad_ends = spots.filter(spot => has_bad_bore(spot, spots, chambers))
    if bad_ends.is_empty() {
      if not are_in_every_chamber(spots, chambers.size) { return none }
      open_seams = found.map(part => part.seams)
      return Wheel { number, chambers, open_seams, maze: try Maze.checked(spots) }
    }

    for end in bad_ends {
      lines[end.chamber].retain((_, points) => not points.has(end.at))
    }
  }
}

fn are_in_every_chamber(spots: [Spot], chamber_count: Size) -> Bool {
  for chamber in 0..chamber_count {
    if not spots.any(spot => spot.chamber == chamber) { return false }
  }

  true
}

// Puts the chambers' spots in one list, and finds what's beyond each dead end.
fn all_spots(parts: [Cracks]) -> List<Spot> {
  var spots = List<Spot>()
  for part in parts {
    first = spots.size
    for spot in part.spots {
      spots.push(Spot { ..spot, cracks: spot.cracks.map(to => Size(first + to)) })
    }
  }

  for i in 0..spots.size {
    if spots[i].is_dead_end() { spots[i].beyond = nearest_over_wall(spots[i], spots) }
  }

  spots
}

fn nearest_over_wall(end: Spot, spots: [Spot]) -> Size? {
  var nearest: Size? = none, least = F64.infinity()
  for i, spot in spots {
    apart = (spot.at - end.at).length_squared()
    if spot.chamber != end.chamber and apart < least { (nearest, least) = (i, apart) }
  }

  nearest
}
