const middle = 700 * side + 700

// One chamber, in which a step to the side costs 20 and a step to a corner costs 30.
fn even_paste() -> Paste {
  Paste { chambers: List.filled(cell_count, u8(0)), firmness: List.filled(cell_count, u8(9)) }
}

fn Mold.wait(edit self, ticks: Int) {
  for _ in 0..ticks { @grow() }
}

test "nothing grows without air" {
  var mold = Mold(even_paste())
  mold.wait(100)
  expect mold.vigor.all(vigor => vigor == 0)
}

test "blue wakes where the air is, and creeps as far as that air pays for" {
  var mold = Mold(even_paste())
  mold.give_air(middle, 100)
  mold.grow()
  expect mold.is_blue(middle) and not mold.is_blue(middle + 1)
  mold.wait(200)
  expect mold.vigor[middle - 5..middle + 6] == [0, 20, 40, 60, 80, 100, 80, 60, 40, 20, 0]
  for step in [side, -side] { expect mold.vigor[middle + step] == 80 }
  for step in [side + 1, side - 1, 1 - side, -1 - side] { expect mold.vigor[middle + step] == 70 }
  expect mold.growing.is_empty()
}

test "a small breath doesn't take back a large one" {
  var mold = Mold(even_paste())
  mold.give_air(middle, 100)
  mold.give_air(middle, 10)
  mold.wait(200)
  expect mold.vigor[middle] == 100
}

test "blue runs further along a soft vein" {
  var firmness = even_paste().firmness
  firmness[middle..middle + 100].fill(0)
  var mold = Mold(Paste { ..even_paste(), firmness })
  mold.give_air(middle, 100)
  mold.wait(200)
  expect mold.is_blue(middle + 49) and not mold.is_blue(middle + 50)
  expect not mold.is_blue(middle - 5)
}

test "a wall that's one cell thick stops it" {
  chambers = List.filled_by(cell_count, cell => if cell % side == 702 { u8(1) } else { u8(0) })
  var mold = Mold(Paste { ..even_paste(), chambers })
  mold.give_air(middle, 300)
  mold.wait(200)
  expect mold.is_blue(middle + 1)
  for cell in 0..cell_count { expect cell % side < 702 or not mold.is_blue(cell) }
}

test "it doesn't wrap round the edge of the grid" {
  var mold = Mold(even_paste())
  for cell in [0, 700 * side + 1, cell_count - 1] { mold.give_air(cell, 100) }
  mold.wait(200)
  expect mold.is_blue(700 * side) and not mold.is_blue(700 * side - 1)
}

test "each cell ripens from when it woke, and more air doesn't make it young again" {
  var mold = Mold(even_paste())
  mold.wait(30)
  mold.give_air(middle, 10)
  mold.wait(101)
  expect mold.ripeness(middle) == 100 and mold.ripeness(middle + 1) == 0
  mold.give_air(middle, 50)
  mold.wait(100)
  expect mold.ripeness(middle) == 200 and 0 < mold.ripeness(middle + 1) < 100
  mold.wait(2 * ticks_to_ripen)
  expect mold.ripeness(middle) == ticks_to_ripen
}

test "settling gives at once the blue that waiting would, and holds up no other" {
  chambers = List.filled_by(cell_count, cell => if cell % side < 720 { u8(0) } else { u8(1) })
  firmness = List.filled_by(cell_count, cell => u8(4 + cell * cell % 71))
  var slow = Mold(Paste { chambers, firmness })
  left: List<Cell> = [middle, middle + 9, middle + 30 * side]
  right: Cell = middle + 40
  for i, cell in left { slow.give_air(cell, u16(900 * (i + 1))) }
  slow.give_air(right, 3000)

  var quick = copy slow
  for tick in 0..600 {
    slow.grow()
    quick.grow_from([right])
    if tick == 5 { quick.settle(left) }
    expect quick.vigor[right..right + 50] == slow.vigor[right..right + 50]
  }

  expect quick.vigor == slow.vigor and slow.vigor.count(vigor => vigor > 0) > 1000
}
