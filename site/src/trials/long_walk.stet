// An hour's wander that opens every chamber, for the scripts in test/ and slow/.
import math { tau }
import ../play/steering { route_nearest }
import ../rules/diary { Diary }
import ../rules/maze { Maze, way_to }
import ../rules/mold { ticks_a_second }
import ../rules/wander { Wander }
import ../wheel/shapes { distance, polar }

const ticks_an_hour = 3600 * ticks_a_second
const units_a_tick = 7.5

data Walker { wander: Wander, diary: Diary = Diary(), travelled: F64 = 0.0, ticks: Int = 0 }

fn Walker.step(edit self, to: Size) {
  if not @wander.can_pass(@wander.at, to) and @wander.pierce() { @diary.note_piercing() }
  @travelled += distance(@wander.spot().at, @wander.place_of(to))
  while F64(@ticks) * units_a_tick < @travelled {
    @diary.note_tick()
    @ticks += 1
  }

  if not @wander.step(to) { panic("the way is open") }
  @diary.note_step(to)
}

fn Walker.go_to(edit self, is_goal: fn(Wander, Size) -> Bool) {
  way = way_to(@wander.maze.spots, @wander.at, spot => is_goal(@wander, spot))
  for spot in way else panic("everything is in reach") { @step(spot) }
}

fn Walker.opening(maze: Maze, chamber_count: Int) -> Walker {
  var walker = Walker { wander: Wander(maze) }
  while walker.wander.open_chambers.size < chamber_count {
    walker.go_to((wander, spot) => not wander.open_chambers.has(maze.spots[spot].chamber))
  }

  walker
}

fn Walker.rest_until(edit self, tick: Int) {
  while @ticks < tick {
    @diary.note_tick()
    @ticks += 1
  }
}

// It opens the chambers and goes along every crack. Then it makes a journey every four seconds,
// round and round a few places by the rind, so that the chambers on the way are never still.
pub fn marks_of_journeys(maze: Maze, chamber_count: Int, place_count: Int) -> List<u8> {
  var walker = Walker.opening(maze, chamber_count), angle = 0.0
  walker.go_to((_, spot) => spot == 0)
  for spot in maze.tour[1..] { walker.step(spot) }
  while walker.ticks < ticks_an_hour {
    began = walker.ticks
    angle += tau * F64(place_count / 2) / F64(place_count)
    place = polar(1150.0, angle)
    way = route_nearest(walker.wander, walker.wander.at, place)
    for i, spot in way {
      walker.rest_until(began + i * 2 * ticks_a_second / way.size)
      if not walker.wander.step(spot) { panic("the way is open") }
      walker.diary.note_step(spot)
    }

    walker.rest_until(began + 4 * ticks_a_second)
  }

  walker.diary.marks
}

// It opens the chambers, paces the heart until this many minutes are left, and then goes along
// every crack. With few minutes, it ends among fresh cracks, which is the slowest to bring back.
pub fn marks_of_an_hour(maze: Maze, chamber_count: Int, minutes_of_touring: Int) -> List<u8> {
  var walker = Walker.opening(maze, chamber_count)
  walker.go_to((_, spot) => spot == 0)
  while walker.ticks < ticks_an_hour - minutes_of_touring * 60 * ticks_a_second {
    walker.go_to(
      (wander, spot) => maze.spots[spot].chamber == 0 and wander.place_of(spot).length() > 200.0
    )
    walker.go_to((_, spot) => spot == 0)
  }

  loop {
    for spot in maze.tour[1..] {
      if walker.ticks >= ticks_an_hour { return walker.diary.marks }
      walker.step(spot)
    }
  }
}
