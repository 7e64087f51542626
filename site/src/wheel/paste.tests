import vectors { vec2 }
import ../rules/cheese { travel }
import ../rules/grid { cell_at }
import ../rules/maze { way_to }

test "a real wheel sets into a cheese, all of whose chambers can be opened" {
  made = Wheel(each(1, 2))
  var ripe = cheese_of(made) else panic("the paste disagrees with the maze")
  expect ripe.mold.paste.chambers[cell_at(vec2(0.0, 1210.0))] == no_chamber
  for chamber in made.chambers {
    expect ripe.mold.paste.firmness[cell_at(chamber.hollow.at)] < 20
    travel(
      edit ripe,
      made.maze.spots.find_where(spot => spot.at == chamber.hollow.at) else panic("no hollow"),
    )
  }

  expect ripe.wander.open_chambers.size == made.chambers.size
}

// The proofs keep a line of blue to one chamber of the paste. This is what makes that the glass
// that's drawn, which begins 17 units inside the chamber's outline.
test "a chamber's cells are those of its glass, and none that a wall hides" {
  made = Wheel(each(1, 2, 733))
  marks = paste_of(made).chambers
  for cell in 0..cell_count by 101 {
    place = middle_of(cell)
    if marks[cell] == no_chamber {
      expect place.length() > 1198.0 or made.chambers.all(chamber => chamber.depth_of(place) < 17.0)
    } else {
      expect made.chambers[marks[cell]].depth_of(place) > 15.5
    }
  }
}

// How many cells of blue show that no line of showing blue joins to the air.
fn count_cut_off(cheese: Cheese, made: Wheel) -> Int {
  mold = cheese.mold
  var showing = Set<Int>()
  for cell in 0..cell_count {
    if not mold.is_blue(cell) { continue }

    // A wall hides 17 units, and a cell reaches over 1 from its middle.
    depth = made.chambers[mold.paste.chambers[cell]].depth_of(middle_of(cell))
    if depth > 15.5 { showing.add(cell) }
  }

  var waiting = mold.air.keys().map(cell => Int(cell))
  while waiting.pop() is some(cell) {
    if not showing.has(cell) { continue }
    showing.swap_remove(cell)
    for row in [cell - side, cell, cell + side] { waiting.extend([row - 1, row, row + 1]) }
  }

  showing.size
}

test "a vein doesn't run under a wall and come up further along" {
  set_time_limit(2m)
  made = Wheel(7)
  var ripe = cheese_of(made) else panic("the paste disagrees with the maze")
  travel(edit ripe, 0)
  for _ in 0..200 { ripe.ripen() }
  expect count_cut_off(ripe, made) == 0
}

test "blue wakes on the glass that a long bore crosses, once the breath has gone through" {
  made = Wheel(2)
  var ripe = cheese_of(made) else panic("the paste disagrees with the maze")
  spots = made.maze.spots
  end = spots.find_where(spot => distance(spot.at, vec2(-596.0, 249.0)) < 1.0) else panic("no spot")
  beyond = spots[end].beyond else panic("it's a dead end")
  for next in way_to(spots, 0, spot => spot == end) else panic("it's in reach") {
    if not ripe.wander.can_pass(ripe.wander.at, next) { ripe.pierce() }
    ripe.step(next)
  }

  halfway = cell_at(spots[end].at.mix(spots[beyond].at, 0.5))
  expect ripe.pierce()
  for _ in 0..200 { ripe.ripen() }
  expect not ripe.mold.is_blue(halfway)
  expect ripe.step(beyond)
  for _ in 0..200 { ripe.ripen() }
  expect ripe.mold.is_blue(halfway)
}

test "all the glass that a breath has gone over is blue, between its spots as well as at them" {
  set_time_limit(2m)
  made = Wheel(each(1, 2))
  var ripe = cheese_of(made) else panic("the paste disagrees with the maze")
  travel(edit ripe, 0)
  for _ in 0..200 { ripe.ripen() }

  (spots, tour) = (made.maze.spots, made.maze.tour)
  for i in 1..tour.size {
    for place in points_along(spots[tour[i - 1]].at, spots[tour[i]].at, 1.0) {
      // A crack stops 22 units from the middle of a wall, and the air in a bore may too.
      expect ripe.mold.is_blue(cell_at(place))
        or made.chambers.all(chamber => chamber.depth_of(place) < 22.0)
    }
  }
}

// `ticks_to_settle` counts on this.
test "no curd is softer than 4" { expect paste_of(Wheel(each(1, 2, 733))).firmness.min() == 4 }
