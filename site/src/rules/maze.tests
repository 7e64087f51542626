import ../helpers/cheeses { row_of_three }

fn is_refused_after(change: fn(edit List<Spot>)) -> Bool {
  var spots = row_of_three()
  change(edit spots)
  Maze.checked(spots) is none
}

expect Maze.checked(row_of_three()) is not none
expect Maze.checked([]) is none

test "a chamber with no way in is refused" {
  expect is_refused_after((edit spots) => spots[4].beyond = 0)
}

test "a chamber with no way back is refused" {
  expect is_refused_after((edit spots) => spots[3].beyond = 5)
}

test "a dead end that opens no other chamber is refused" {
  expect is_refused_after((edit spots) => spots[6].beyond = none)
  expect is_refused_after((edit spots) => spots[6].beyond = 5)
  expect is_refused_after((edit spots) => spots[6].beyond = 7)
}

test "a crack through a wall is refused" {
  expect is_refused_after((edit spots) => spots[1].cracks.push(4))
}

expect way_to(row_of_three(), 2, spot => spot >= 5) == [3, 4, 5]
expect way_to(row_of_three(), 2, spot => spot == 9) is none
