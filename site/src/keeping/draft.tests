import random
import vectors { vec2 }
import ../helpers/games { after_first_piercing, close_game, pass }

fn reopened(game: Game) -> Game {
  text = (draft_of(game) else panic("there's something to keep")).text()
  game_of(Save.read(text) else panic("it's sound"), game.wheel.number, game.screen)
    else panic("it's a real walk")
}

test "whenever a wander is put away, and however often, the needle that was called comes once" {
  set_time_limit(5m)
  number = each(7, 30)
  var game = close_game(number), rng = random.new(number), call_count = 0
  for _ in 0..300 {
    if call_count == 6 { return }
    game.handle(:tap(vec2(1280.0 * rng.float(), 800.0 * rng.float())))
    :going_to_pierce(end) = game.errand else continue
    call_count += 1
    var back = copy game
    pass(edit game, 10.0, frame_rate: 8.0)
    expect game.cheese.wander.bores.has(end)

    // It's put away at once, and then again and again until the needle has landed.
    while back.errand is not :drifting {
      back = reopened(back)
      pass(edit back, 2.0 * rng.float(), frame_rate: 8.0)
    }

    back = reopened(back)
    pass(edit back, 10.0, frame_rate: 8.0)
    expect back.cheese.wander.bores == game.cheese.wander.bores and back.cheese.wander.at == end
  }

  panic("too few taps called the needle")
}

test "a save that names a spot where no needle can come keeps its walk, and calls none" {
  set_time_limit(2m)
  game = after_first_piercing()
  save = draft_of(game) else panic("it has stepped")
  sealed_end = game.wheel.maze.spots.find_last_where(spot => spot.is_dead_end())
  for spot in [some(game.cheese.wander.at), some(0), sealed_end, some(1_000_000)] {
    back = game_of(Save { ..save, going_to_pierce: spot }, 7, game.screen) else panic("it's sound")
    expect back.errand is :drifting and back.cheese.wander.at == game.cheese.wander.at
  }
}
