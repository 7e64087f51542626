// Paints the cheese. The close view and the distant window both come from `paint_cheese`.
import browser
import vectors { vec2 }
import ../play/camera { Camera, Frame }
import ../play/game { Game }
import ../wheel/shapes { ease }
import ../wheel/tracery { rind_radius }
import ./bloom { paint_bloom }
import ./brushes { Pen, fill, look_through, new_pen }
import ./cave { darkness, draw_cave, new_cave }
import ./glass { Glass }
import ./glints { paint_glints, paint_ripple }
import ./piercing { paint_bore, paint_needle }
import ./radiance { Radiance }
import ./shaft { new_beam, paint_settled_shaft, paint_shaft }
import ./stain { Stain }
import ./tiles { Layer }
import ./wisp { paint_wisp }

const portrait_pixels = 2400
const miniature_pixels = 240

pub type Scene {
  glass: Glass,
  color: Layer,
  pub stain: Stain,
  leadwork: Layer,
  beam: HTMLCanvasElement,
  cave: HTMLCanvasElement,
  radiance: Radiance,
  small_pen: Pen,
}

pub fn Scene.new(game: Game) -> Scene {
  Scene {
    glass: Glass(game.wheel),
    color: Layer { coat: :color },
    stain: Stain(game.cheese.mold),
    leadwork: Layer { coat: :leadwork },
    beam: new_beam(),
    cave: new_cave(),
    radiance: Radiance(),
    small_pen: new_pen(miniature_pixels, miniature_pixels),
  }
}

pub fn Scene.paint(edit self, pen: Pen, game: Game) {
  @paint_cheese(pen, game, game.frame())
  paint_signs(pen, game, game.frame())
  paint_wisp(pen, game.breath.at, game.trail, game.seconds)
  for needle in game.needles { paint_needle(pen, needle, game.seconds) }
}

// The whole window by itself, to keep.
pub fn Scene.portrait(edit self, game: Game) -> HTMLCanvasElement {
  pen = new_pen(portrait_pixels, portrait_pixels)
  frame = Camera {}.frame(vec2(1.0, 1.0) * F64(portrait_pixels))
  @paint_cheese(pen, game, frame, tile_budget: Int.max_value())
  pen.canvas
}

// A small picture of the whole window for the cellar, as a `data:` address.
pub fn Scene.miniature(edit self, game: Game) -> Text {
  frame = Camera {}.frame(vec2(1.0, 1.0) * F64(miniature_pixels))
  @paint_cheese(@small_pen, game, frame)
  @small_pen.canvas.to_data_url("image/jpeg", 0.8).as_text() else panic("an address is text")
}

fn Scene.paint_cheese(edit self, pen: Pen, game: Game, frame: Frame, tile_budget: Int = 1) {
  pen.reset()
  pen.fill_style = darkness
  pen.fill_rect(0, 0, pen.canvas.width, pen.canvas.height)
  look_through(pen, frame)
  half_view = frame.size * (0.5 / frame.scale)
  if (frame.middle.abs() + half_view).length() > rind_radius { draw_cave(pen, @cave) }

  @color.draw(pen, @glass, frame, tile_budget)
  for needle in game.needles { paint_settled_shaft(pen, @beam, needle, frame, game.seconds) }
  @stain.draw(pen, game.cheese.mold)
  @dim_sealed_chambers(pen, game)
  @leadwork.draw(pen, @glass, frame, tile_budget)
  paint_blooms(pen, game, frame)
  for needle in game.needles { paint_bore(pen, needle, game) }
  for needle in game.needles { paint_shaft(pen, @beam, needle, frame, game.seconds) }

  // The glow comes up as the last of the wheel comes into view.
  glow = ease(0.6 * rind_radius, rind_radius, min(half_view.x, half_view.y))
  if glow > 0.0 { @radiance.paint(pen, frame, glow) }
}

// Shows where to pierce, and from far off, where the breath is.
fn paint_signs(pen: Pen, game: Game, frame: Frame) {
  wander = game.cheese.wander
  paint_glints(pen, wander, game.cues.flare, frame, game.seconds)
  if not game.camera.is_close() {
    paint_ripple(pen, game.breath.at, 26.0 / frame.scale, "white", game.seconds)
  } else if game.errand is :drifting and game.dead_end_at_hand() is some(end) {
    paint_ripple(pen, wander.place_of(end), 40.0, "#ffd976", game.seconds)
  }
}

// Tufts are too fine to make out from far off.
fn paint_blooms(pen: Pen, game: Game, frame: Frame) {
  clarity = ease(0.3, 0.6, frame.scale)
  if clarity == 0.0 { return }
  pen.global_alpha = clarity
  for chamber in game.wheel.chambers {
    hollow = chamber.hollow
    if frame.shows(hollow.at, hollow.radius) {
      paint_bloom(pen, hollow, game.cheese.mold, game.seconds)
    }
  }

  pen.global_alpha = 1
}

// A chamber is dim until a needle lets the light in.
fn Scene.dim_sealed_chambers(self, pen: Pen, game: Game) {
  for number, outline in @glass.chambers {
    light = game.light_in(u8(number))
    if light < 1.0 { fill(pen, outline, "rgb(122 66 0 / {0.54 * (1.0 - light)})") }
  }
}
