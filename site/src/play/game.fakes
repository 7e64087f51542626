// Lets a test move a game's view at once, so that no time passes for its cheese.

pub fn drift_in_at_once(edit game: Game) {
  game.camera = Camera { distance: 0.0, wanted_distance: 0.0 }
}

pub fn pull_back_at_once(edit game: Game) { game.camera = Camera { focus: game.breath.at } }
