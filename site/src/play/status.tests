import vectors { vec2 }
import ../helpers/games { close_game, pass }
import ../rules/maze { way_to }

fn hint_after(edit game: Game, seconds: F64) -> Hint {
  pass(edit game, seconds, frame_rate: 4.0)
  status_of(game).hint
}

test "the hints lead through a first piercing" {
  var game = close_game()
  expect hint_after(edit game, 0.25) == :drift
  game.handle(:click(vec2(640.0, 400.0)))
  expect hint_after(edit game, 1.0) == :missed
  expect hint_after(edit game, 3.0) == :drift
  game.handle(:aim(:place(vec2(0.0, -200.0))))
  expect hint_after(edit game, 3.0) == :seek
  game.handle(:aim(:place(vec2(0.0, -570.0))))
  expect hint_after(edit game, 2.0) == :pierce
  game.handle(:pierce)
  expect hint_after(edit game, 1.0) == :needle and status_of(game).open_count == 1
  expect hint_after(edit game, 5.0) == :linger and status_of(game).open_count == 2
}

// The player plans from the spot that the breath is coming to. On the last four wheels, one who
// planned from the spot that it had left would keep turning it back between two equal ways.
test "someone who only points and pierces can open every chamber" {
  set_time_limit(5m)
  (number, chamber_count) = each((2, 25), (353, 37), (473, 31), (733, 31), (823, 31))
  var game = close_game(number)
  while hint_after(edit game, 0.25) != :all_open {
    expect game.seconds < 300.0
    wander = game.cheese.wander
    start = game.breath.next else wander.at
    way = way_to(wander.maze.spots, start, spot => wander.is_sealed_beyond(spot))
      else panic("something is sealed")

    // They point a little way ahead, but no further than the next wall.
    var goal = start
    for spot in way[..min(way.size, 8)] {
      if not wander.can_pass(goal, spot) { break }
      goal = spot
    }

    game.handle(if goal == start { :pierce } else { :aim(:place(wander.place_of(goal))) })
  }

  expect status_of(game).open_count == chamber_count
  expect status_of(game).chamber_count == chamber_count
}
