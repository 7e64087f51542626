// What the page says about the game.
import ./game { Game }

pub data Status { is_pulled_back: Bool = true }

pub fn status_of(game: Game) -> Status { Status { is_pulled_back: game.camera.is_pulled_back() } }
