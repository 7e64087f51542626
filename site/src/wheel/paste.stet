// Sets a wheel out on the mold's grid, and marbles it with the soft veins that blue will follow.
import extra/perlin { Noise }
import ../rules/cheese { Cheese }
import ../rules/grid { Point, cell_count, cell_size, line_at, middle_of, middle_of_line, side }
import ../rules/mold { Paste }
import ./curds { Chamber }
import ./shapes { crossings, distance, ease, points_along }
import ./tracery { Hollow, wall_width }
import ./wheel { Wheel }

// The chamber of a cell that's in a wall, or outside the glass.
const no_chamber: u8 = 255

// The glass tucks a little way under a wall, so that no bare line shows beside it.
const wall_reach: F64 = wall_width / 2.0 - 1.2

// The marbling repeats after this many cells, which is wider than a chamber.
const marbling_side = 384

const firmness_of_curd = 84.0

pub fn cheese_of(wheel: Wheel) -> Cheese? { Cheese.checked(wheel.maze, paste_of(wheel)) }

fn paste_of(wheel: Wheel) -> Paste {
  var chambers = List.filled(cell_count, no_chamber), firmness = marbling(u64(wheel.number))
  for number, chamber in wheel.chambers {
    mark_chamber(edit chambers, chamber, u8(number))
    soften_hollow(edit firmness, chamber.hollow)
  }

  for chamber in wheel.chambers { clear_wall(edit chambers, chamber.outline) }

  Paste { chambers, firmness }
}

fn mark_chamber(edit cells: List<u8>, chamber: Chamber, number: u8) {
  rows = chamber.outline.map(corner => line_at(corner.y)).sorted()
  for row in rows[0]..=rows[rows.size - 1] {
    for span in crossings(chamber.outline, middle_of_line(row)).chunks(2) {
      cells[row * side + line_at(span[0])..row * side + line_at(span[1])].fill(number)
    }
  }
}

// Blue that ran under a wall would seem to jump to wherever it came up.
fn clear_wall(edit cells: List<u8>, outline: [Point]) {
  for i, corner in outline {
    for at in points_along(corner, outline[(i + 1) % outline.size], 5.0) {
      clear_disk(edit cells, at)
    }
  }
}

// Clears each cell whose middle is within a wall's reach of a point.
fn clear_disk(edit cells: List<u8>, at: Point) {
  for row in first_line_after(at.y - wall_reach)..first_line_after(at.y + wall_reach) {
    half = max(wall_reach.powi(2) - (middle_of_line(row) - at.y).powi(2), 0.0).sqrt()
    (left, right) = (first_line_after(at.x - half), first_line_after(at.x + half))
    cells[row * side + left..row * side + right].fill(no_chamber)
  }
}

// The first row or column whose middle is past a coordinate.
fn first_line_after(coordinate: F64) -> Int { line_at(coordinate + cell_size / 2.0) }

fn soften_hollow(edit firmness: List<u8>, hollow: Hollow) {
  (at, radius) = (hollow.at, hollow.radius)
  for row in line_at(at.y - radius)..=line_at(at.y + radius) {
    for column in line_at(at.x - radius)..=line_at(at.x + radius) {
      cell = row * side + column
      if distance(middle_of(cell), at) < radius { firmness[cell] = 7 + firmness[cell] / 7 }
    }
  }
}

fn marbling(seed: u64) -> List<u8> {
  veins = Noise { grid_spacing: 48.0, seed, kind: :tiled(8), octaves: 3 }
  threads = Noise { grid_spacing: 16.0, seed: seed + 1, kind: :tiled(24), octaves: 2 }

  // The curd is soft along the lines where either noise passes through zero.
  rows = List.filled_by(marbling_side, y => List.filled_by(marbling_side, x => {
    vein = 0.05 + 0.95 * ease(0.0, 0.13, veins.sample(F64(x), F64(y)).abs())
    thread = 0.15 + 0.85 * ease(0.0, 0.22, threads.sample(F64(x), F64(y)).abs())
    u8((firmness_of_curd * min(vein, thread)).to_int_clamped(0, 255))
  }))

  var cells = List<u8>()
  for row in 0..side {
    for _ in 0..side / marbling_side { cells.extend(rows[row % marbling_side]) }
  }

  cells
}
