import ../helpers/cheeses { row_of_three }
import ./maze { way_to }

fn new_wander() -> Wander {
  Wander(Maze.checked(row_of_three()) else panic("it's a sound maze"))
}

test "a wall stops the breath until it's pierced" {
  var wander = new_wander()
  expect not wander.step(2)
  expect wander.step(1) and not wander.pierce()
  expect wander.step(2) and not wander.step(3)
  expect wander.is_sealed_beyond(2) and wander.pierce()
  expect wander.open_chambers == Set.of([u8(0), 1]) and not wander.is_sealed_beyond(2)
  expect wander.step(3) and wander.step(2)
}

test "a bore isn't made twice, from either side" {
  var wander = new_wander()
  expect wander.step(1) and wander.step(2) and wander.pierce() and not wander.pierce()
  expect wander.step(3) and not wander.pierce()
}

test "a dead end beside an open chamber gives a short cut" {
  var wander = new_wander()
  expect wander.pierce() and wander.step(1) and wander.step(2)
  expect not wander.is_sealed_beyond(2) and wander.pierce() and wander.step(3)
}

type Place = Int where 0 <= it < 7

test "a spot's exits are just the steps that are allowed" (goals: List<Place>, from: Place) {
  var wander = new_wander()
  for goal in goals {
    for to in 0..7 {
      expect wander.exits(from).has(to) == wander.can_pass(from, to)
    }

    way = way_to(wander.maze.spots, wander.at, spot => spot == goal) else panic("it's in reach")
    for next in way {
      if not wander.can_pass(wander.at, next) { wander.pierce() }
      expect wander.step(next)
    }
  }
}
