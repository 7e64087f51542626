// Paints the cheese. The close view and the distant window both come from the one function here.
import browser
import ../play/camera { Frame }
import ../play/game { Game }
import ../wheel/wheel { Wheel }
import ./brushes { Pen, look_through }
import ./glass { Glass }
import ./stain { Stain }
import ./tiles { Layer }
import ./wisp { paint_wisp }

pub type Scene { glass: Glass, color: Layer, pub stain: Stain, leadwork: Layer }

pub fn Scene.new(wheel: Wheel) -> Scene {
  Scene {
    glass: Glass(wheel),
    color: Layer { coat: :color },
    stain: Stain(),
    leadwork: Layer { coat: :leadwork },
  }
}

pub fn Scene.paint(edit self, pen: Pen, game: Game, frame: Frame, tile_budget: Int = 1) {
  pen.reset()
  look_through(pen, frame)
  @color.draw(pen, @glass, frame, tile_budget)
  @stain.draw(pen, game.cheese.mold)
  @leadwork.draw(pen, @glass, frame, tile_budget)
  paint_wisp(pen, game.breath.at, game.trail, game.seconds)
}
