// Sets a wheel out on the mold's grid, and marbles it with the soft veins that blue will follow.
import extra/perlin { Noise }
import ../rules/cheese { Cheese }
import ../rules/grid { cell_count, line_at, middle_of_line, side }
import ../rules/mold { Paste }
import ./curds { Chamber }
import ./shapes { crossings, ease }
import ./tracery { Hollow }
import ./wheel { Wheel }

// The chamber of a cell that's outside the glass.
const no_chamber: u8 = 255

// The marbling repeats after this many cells, which is wider than a chamber.
const marbling_side = 384

const firmness_of_curd = 44.0
const firmness_of_hollow: u8 = 7

pub fn cheese_of(wheel: Wheel) -> Cheese? { Cheese.checked(wheel.maze, paste_of(wheel)) }

fn paste_of(wheel: Wheel) -> Paste {
  var chambers = List.filled(cell_count, no_chamber), firmness = marbling(u64(wheel.number))
  for number, chamber in wheel.chambers {
    mark_chamber(edit chambers, chamber, u8(number))
    soften_hollow(edit firmness, chamber.hollow)
  }

  Paste { chambers, firmness }
}

fn fill_row(edit cells: List<u8>, row: Int, from_x: F64, to_x: F64, value: u8) {
  cells[row * side + line_at(from_x)..row * side + line_at(to_x)].fill(value)
}

fn mark_chamber(edit cells: List<u8>, chamber: Chamber, number: u8) {
  for row in 0..side {
    for span in crossings(chamber.outline, middle_of_line(row)).chunks(2) {
      fill_row(edit cells, row, span[0], span[1], number)
    }
  }
}

fn soften_hollow(edit firmness: List<u8>, hollow: Hollow) {
  for row in 0..side {
    down = middle_of_line(row) - hollow.at.y
    if down.abs() >= hollow.radius { continue }
    across = (hollow.radius * hollow.radius - down * down).sqrt()
    fill_row(edit firmness, row, hollow.at.x - across, hollow.at.x + across, firmness_of_hollow)
  }
}

fn marbling(seed: u64) -> List<u8> {
  veins = Noise { grid_spacing: 48.0, seed, kind: :tiled(8), octaves: 3 }
  threads = Noise { grid_spacing: 16.0, seed: seed + 1, kind: :tiled(24), octaves: 2 }

  // The curd is soft along the lines where either noise passes through zero.
  rows = List.filled_by(marbling_side, y => List.filled_by(marbling_side, x => {
    vein = 0.06 + 0.94 * ease(0.0, 0.13, veins.sample(F64(x), F64(y)).abs())
    thread = 0.25 + 0.75 * ease(0.0, 0.2, threads.sample(F64(x), F64(y)).abs())
    u8((firmness_of_curd * min(vein, thread)).to_int_clamped(0, 255))
  }))

  var cells = List<u8>()
  for row in 0..side {
    for _ in 0..side / marbling_side { cells.extend(rows[row % marbling_side]) }
  }

  cells
}
