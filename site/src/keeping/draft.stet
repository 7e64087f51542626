// From a game to its save, and back.
import ../play/game { Game }
import ../rules/grid { Point }
import ../wheel/wheel { WheelNumber }
import ./save { Save }

// It has no picture or stamp yet, and is none while there's nothing to keep.
pub fn draft_of(game: Game) -> Save? {
  claim (result is none) == (not game.has_stepped() and game.errand is :drifting)
  claim if result is some(save) {
    save.marks == game.cheese.diary.marks
      and save.expects_needle() == (game.errand is not :drifting)
  }

  claim if game.errand is :going_to_pierce(end) { result?.going_to_pierce == end }

  if not game.has_stepped() and game.errand is :drifting { return none }
  Save {
    marks: game.cheese.diary.marks,
    awaits_needle: game.errand is :awaiting_needle(_),
    going_to_pierce: if game.errand is :going_to_pierce(end) { end } else { none },
    open_count: u8(game.cheese.wander.open_chambers.size),
    chamber_count: u8(game.wheel.chambers.size),
    picture: "",
    saved_at: 0,
  }
}

// It's none if the wheel doesn't allow the save's walk.
pub fn game_of(save: Save, wheel: WheelNumber, screen: Point) -> Game? {
  claim if result is some(game) and not save.expects_needle() { game.errand is :drifting }

  var game = try Game.resumed(wheel, save.marks, screen)
  if save.awaits_needle { game.handle(:pierce) }
  if save.going_to_pierce is some(end) { game.go_on_to_pierce(end) }
  game
}
