// The square grid of cells that blue grows on. Cells are numbered row by row, and the middle of
// the grid is the middle of the wheel.
import vectors { vec2 }

// A place in the wheel, measured from its middle. y points down.
pub type Point = vectors.Vec2<F64>

pub const side = 1536
pub const cell_count = side * side
pub const cell_size = 1.6

// How far the grid reaches from its middle.
pub const reach: F64 = cell_size * F64(side) / 2.0

pub type Cell = Int where 0 <= it < cell_count

// The column that an x is in, or the row that a y is in.
pub fn line_at(coordinate: F64) -> Int {
  ((coordinate + reach) / cell_size).floor().to_int_clamped(0, side - 1)
}

pub fn middle_of_line(line: Int) -> F64 { (F64(line) + 0.5) * cell_size - reach }

pub fn cell_at(point: Point) -> Cell { line_at(point.y) * side + line_at(point.x) }

pub fn middle_of(cell: Cell) -> Point {
  vec2(middle_of_line(cell % side), middle_of_line(cell / side))
}

// Whether two cells meet at a side or a corner, so that there's no gap between them.
pub fn are_touching(a: Cell, b: Cell) -> Bool {
  -1 <= a % side - b % side <= 1 and -1 <= a / side - b / side <= 1
}

test "the middle of a cell is in that cell" (cell: Cell) { expect cell_at(middle_of(cell)) == cell }

expect are_touching(0, side + 1) and not are_touching(0, 2)

// The end of one row is nowhere near the start of the next.
expect not are_touching(side - 1, side)
