// Brings a cheese back from its diary, by making the same moves again.
//
// Growing an hour's blue tick by tick would take over a minute. But chambers don't affect each
// other, and blue that has stopped growing depends only on its air. So each chamber sleeps, and
// only gathers air, until the last moment at which it was still and its blue would be ripe by the
// end. It's then settled at once, and grows tick by tick from there.
//
// Journeys can keep half the wheel awake for an hour, so a tick also passes over the cells that
// have used all their air.
import ./cheese { Cheese }
import ./diary { Move, ticks_to_settle, walk_in, walk_of }
import ./grid { Cell, cell_at }
import ./maze { Maze }
import ./mold { Mold, ticks_to_ripen }
import ./wander { Wander }

pub fn allows(maze: Maze, moves: [Move]) -> Bool {
  var wander = Wander(maze)
  for move in moves {
    match move {
      :step(to) => if not wander.step(Size.of(to) else return false) { return false }
      :pierce => if not wander.pierce() { return false }
      :wait(_) => {}
    }
  }

  true
}

// Makes the moves in a fresh cheese. It's none if they're a walk that the maze doesn't allow.
pub fn retraced(take cheese: Cheese, moves: [Move]) -> Cheese? {
  require cheese.diary.marks.is_empty()
  claim if result is some(back) { walk_in(back.diary.marks) == moves.flat_map(walk_of) }

  if not allows(cheese.wander.maze, moves) { return none }
  wakes_at = waking_ticks(cheese.wander.maze, moves)
  alarms = Set.of(wakes_at)
  var awake = List<Cell>(), aired = 0
  for i, move in moves {
    invariant walk_in(cheese.diary.marks) == moves[..i].flat_map(walk_of)

    match move {
      :step(to) => if not cheese.step(to) { return none }
      :pierce => if not cheese.pierce() { return none }
      :wait(ticks) => for _ in 0..ticks {
        invariant walk_in(cheese.diary.marks) == moves[..i].flat_map(walk_of)

        now = cheese.mold.now
        if cheese.mold.air.size != aired or alarms.has(now) {
          aired = cheese.mold.air.size
          awake = air_in(cheese.mold, chamber => wakes_at[chamber] <= now)
        }

        spot = cheese.wander.spot()
        if wakes_at[spot.chamber] <= now { keep_hungry(edit awake, cell_at(spot.at), cheese.mold) }
        cheese.ripen_from(awake)
        if alarms.has(now + 1) {
          cheese.settle(air_in(cheese.mold, chamber => wakes_at[chamber] == now + 1))
        }
      }
    }
  }

  cheese
}

// Leaves the cells that have air to take up, and the one where the breath is about to add some.
// They stay in the order that air reached them, since growth depends on it.
fn keep_hungry(edit cells: List<Cell>, lingered_on: Cell, mold: Mold) {
  cells.retain(cell => cell != lingered_on and mold.air_at(cell) > mold.vigor[cell])
  position = position_of(lingered_on, mold)
  cells.insert(cells.partition_point(cell => position_of(cell, mold) < position), lingered_on)
}

fn position_of(cell: Cell, mold: Mold) -> Int {
  mold.air.position(cell) else panic("air has reached it")
}

fn air_in(mold: Mold, is_wanted: fn(u8) -> Bool) -> List<Cell> {
  mold.air.keys().filter(cell => is_wanted(mold.paste.chambers[cell]))
}

// For each chamber's number, the tick at which it stops sleeping.
fn waking_ticks(maze: Maze, moves: [Move]) -> List<Int> {
  end = moves.sum(move => if move is :wait(ticks) { ticks } else { 0 })
  latest = max(end - ticks_to_ripen, 0)
  var wakes_at = List.filled(256, 0), still_from = List.filled(256, 0)
  var now = 0, from = maze.spots[0].chamber
  still_from[from] = ticks_to_settle
  for move in moves {
    if move is :wait(ticks) { now += ticks }
    if now >= latest { break }
    :step(to) = move else continue

    // A step through a bore leaves air on both sides of the wall.
    for chamber in [from, maze.spots[to].chamber] {
      if still_from[chamber] <= now { wakes_at[chamber] = now }
      still_from[chamber] = now + ticks_to_settle
    }

    from = maze.spots[to].chamber
  }

  List.filled_by(256, chamber => if still_from[chamber] <= latest {
    latest
  } else {
    wakes_at[chamber]
  })
}
