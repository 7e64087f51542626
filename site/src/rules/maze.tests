import vectors { vec2 }

// Three chambers in a row, with a dead end on each side of each wall.
//
//     0 - 1 - 2 | 3 - 4 | 5 - 6
//
// A needle through either of the outer ends comes out in the middle chamber.
pub fn row_of_three() -> List<Spot> {
  [
    Spot { at: vec2(0.0, 0.0), chamber: 0, cracks: [1], beyond: 3 },
    Spot { at: vec2(10.0, 0.0), chamber: 0, cracks: [0, 2] },
    Spot { at: vec2(20.0, 0.0), chamber: 0, cracks: [1], beyond: 3 },
    Spot { at: vec2(30.0, 0.0), chamber: 1, cracks: [4], beyond: 2 },
    Spot { at: vec2(40.0, 0.0), chamber: 1, cracks: [3], beyond: 5 },
    Spot { at: vec2(50.0, 0.0), chamber: 2, cracks: [6], beyond: 4 },
    Spot { at: vec2(60.0, 0.0), chamber: 2, cracks: [5], beyond: 4 },
  ]
}

fn is_refused_after(change: fn(edit List<Spot>)) -> Bool {
  var spots = row_of_three()
  change(edit spots)
  Maze.checked(spots) is none
}

expect Maze.checked(row_of_three()) is not none
expect Maze.checked([]) is none

test "a chamber with no way in is refused" {
  expect is_refused_after((edit spots) => spots[4].beyond = 0)
}

test "a chamber with no way back is refused" {
  expect is_refused_after((edit spots) => spots[3].beyond = 5)
}

test "a dead end that opens no other chamber is refused" {
  expect is_refused_after((edit spots) => spots[6].beyond = none)
  expect is_refused_after((edit spots) => spots[6].beyond = 5)
  expect is_refused_after((edit spots) => spots[6].beyond = 7)
}

test "a crack through a wall is refused" {
  expect is_refused_after((edit spots) => spots[1].cracks.push(4))
}

expect way_to(row_of_three(), 2, spot => spot >= 5) == [3, 4, 5]
expect way_to(row_of_three(), 2, spot => spot == 9) is none
