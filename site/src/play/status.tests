import vectors { vec2 }
import ../rules/maze { way_to }
import ./game { close_game }

fn hint_after(edit game: Game, seconds: F64) -> Hint {
  end = game.seconds + seconds
  while game.seconds < end {
    game.advance(0.25, _ => {})
  }

  status_of(game).hint
}

test "the hints lead through a first piercing" {
  var game = close_game()
  expect hint_after(edit game, 0.25) == :drift
  game.handle(:click(vec2(640.0, 400.0)))
  expect hint_after(edit game, 1.0) == :missed
  expect hint_after(edit game, 3.0) == :drift
  game.handle(:aim(:place(vec2(0.0, -200.0))))
  expect hint_after(edit game, 3.0) == :seek
  game.handle(:aim(:place(vec2(0.0, -570.0))))
  expect hint_after(edit game, 2.0) == :pierce
  game.handle(:pierce)
  expect hint_after(edit game, 1.0) == :needle and status_of(game).open_count == 1
  expect hint_after(edit game, 5.0) == :linger and status_of(game).open_count == 2
}

test "someone who only points and pierces can open every chamber" {
  set_time_limit(5m)
  var game = close_game(2)
  while hint_after(edit game, 0.25) != :all_open {
    expect game.seconds < 300.0
    wander = game.cheese.wander
    way = way_to(wander.maze.spots, wander.at, spot => wander.is_sealed_beyond(spot))
      else panic("something is sealed")

    // They point a little way ahead, but no further than the next wall.
    var goal = wander.at
    for spot in way[..min(way.size, 8)] {
      if not wander.can_pass(goal, spot) { break }
      goal = spot
    }

    game.handle(if goal == wander.at { :pierce } else { :aim(:place(wander.place_of(goal))) })
  }

  expect status_of(game).open_count == 25 and status_of(game).chamber_count == 25
}
