import vectors { vec2 }
import ../helpers/cheeses { row_of_three }
import ./diary { moves_in, ticks_to_settle }
import ./grid { cell_count, line_at, side }

// The row of three chambers, with a hollow at the first spot. A step to the side costs 200.
fn small_cheese(second_wall: F64 = 45.0, firmness: u8 = 99) -> Cheese? {
  var spots = row_of_three()
  spots[0].is_in_hollow = true
  var chambers = List.filled(cell_count, u8(0))
  for row in line_at(-40.0)..line_at(40.0) {
    chambers[row * side + line_at(23.0)..(row + 1) * side].fill(1)
    chambers[row * side + line_at(second_wall)..(row + 1) * side].fill(2)
  }

  paste = Paste { chambers, firmness: List.filled(cell_count, firmness) }
  Cheese.checked(try Maze.checked(spots), paste)
}

fn Cheese.wait(edit self) {
  for _ in 0..600 { @ripen() }
}

// How many cells are blue in the column that this x is in.
fn Cheese.height_of_blue(self, x: F64) -> Int {
  var count = 0
  for row in 0..side {
    if @mold.is_blue(row * side + line_at(x)) { count += 1 }
  }

  count
}

test "a paste that puts a spot in the wrong chamber is refused" {
  expect small_cheese(second_wall: 55.0) is none
}

test "lingering in a hollow blooms, up to a limit" {
  var cheese = small_cheese() else panic("it's a sound cheese")
  cheese.wait()

  // Air of 3000 pays for 14 cells each way.
  expect cheese.height_of_blue(0.0) == 29
}

test "blue follows the breath through a wall, and doesn't go ahead of it" {
  var cheese = small_cheese() else panic("it's a sound cheese")
  expect cheese.step(1) and cheese.step(2) and not cheese.step(3) and cheese.pierce()
  cheese.wait()
  expect cheese.height_of_blue(10.0) == 9 and cheese.height_of_blue(20.0) == 13
  expect cheese.mold.is_blue(cell_at(vec2(22.0, 0.0))) and cheese.height_of_blue(23.0) == 0
  expect cheese.height_of_blue(30.0) == 0
  expect cheese.step(3) and cheese.step(2)
  cheese.wait()
  expect cheese.height_of_blue(30.0) == 9
}

test "the diary has each move that was made, and none that was refused" {
  var cheese = small_cheese() else panic("it's a sound cheese")
  expect cheese.step(1) and not cheese.pierce() and cheese.step(2) and not cheese.step(3)
  cheese.ripen()
  expect cheese.pierce() and cheese.step(3)
  expect moves_in(cheese.diary.marks) == [:step(1), :step(2), :wait(1), :pierce, :step(3)]
}

// wheel/paste.tests checks that no wheel's curd is softer than this.
test "the largest bloom in the softest curd has stopped growing in the time that a save allows it" {
  set_time_limit(2m)
  var cheese = small_cheese(firmness: 4) else panic("it's a sound cheese")
  for _ in 0..ticks_to_settle { cheese.ripen() }
  expect cheese.mold.growing.is_empty() and cheese.height_of_blue(0.0) == 599
}
