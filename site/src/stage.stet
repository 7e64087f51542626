// The canvas, its frames, and the pointer on it.
import browser
import vectors { vec2 }
import worker
import widgets/toasts
import ./controls
import ./keeper
import ./keeping/draft { game_of }
import ./paint/scene { Scene }
import ./play/game { Game }
import ./play/status { Status, status_of }
import ./rules/grid { Point }
import ./session
import ./wheel/wheel { WheelNumber }

// A hidden tab gets no frames, and a longer gap than this is taken to be a pause.
const longest_frame_ms = 250.0

// More pixels than this would slow the painting, and look no better.
const most_pixels = 4_200_000.0

// A browser wipes all its canvases when its graphics restart, including those that the scene keeps.
var was_wiped = false

// The wheel's kept wander, or else a fresh one.
fn open_game(wheel: WheelNumber) -> Game {
  screen = screen_size()
  save = keeper.take_up(wheel) else return Game(wheel, screen, has_begun: session.skips_welcome)
  session.report(Status { hint: :fetching })

  // This can take a few seconds, so a worker does it if there's one to be had.
  resumed = await worker.run(() => game_of(save, wheel, screen)) else game_of(save, wheel, screen)
  resumed else {
    keeper.spoil()
    return Game(wheel, screen, has_begun: session.skips_welcome)
  }
}

fn animate(canvas: HTMLCanvasElement) {
  // One game lasts as long as the canvas does.
  claim before open_game(_) { not open_game called }
  claim never uses Game.new except [open_game]
  claim never uses Game.resumed except [open_game]

  pen = canvas.get_context("2d", alpha: false) else return
  opening = session.opening
  var game = await open_game(session.wheel_number), scene = Scene(game)
  canvas.on_contextrestored(_ => @was_wiped = true)
  var last_frame = await Window.next_frame()

  // The first miniature has glass to paint, which would be a stutter if it came later.
  fit(canvas, game.screen)
  scene.paint(pen, game)
  keeper.note_first_frame(last_frame, scene.miniature(game))
  while opening == session.opening {
    if replace(edit @was_wiped, false) { scene = Scene(game) }
    game.screen = screen_size()
    fit(canvas, game.screen)
    scene.paint(pen, game)
    if session.take_wish_for_picture() { download(scene.portrait(game), game.wheel.number) }
    session.report(status_of(game))
    keeper.note_frame(game, last_frame, () => scene.miniature(game))

    now = await Window.next_frame()
    seconds = min(now - last_frame, longest_frame_ms) / 1000.0
    last_frame = now
    requests = session.take_requests()
    if keeper.standing.has_stopped { continue }
    errand = game.errand
    for request in requests { game.handle(request) }
    if game.errand != errand { keeper.note_call_for_needle() }
    game.advance(seconds, mold => scene.stain.note_growth(mold))
  }
}

action download(picture: HTMLCanvasElement, wheel_number: Int) {
  skip if running

  if await picture.blob("image/png") is some(png) {
    Files.download(File([png], "blue-cheese-{wheel_number}.png"))
    toasts.show("Here's a picture of your whole window.")
  } else {
    toasts.show("This browser couldn't make the picture.", kind: :error)
  }
}

fn screen_size() -> Point {
  (width, height) = Window.size()
  vec2(F64(max(width, 1)), F64(max(height, 1)))
}

fn fit(canvas: HTMLCanvasElement, size: Point) {
  sharpness = min(window.device_pixel_ratio, (most_pixels / (size.x * size.y)).sqrt())
  width = (size.x * sharpness).to_int_clamped(1, 8192)
  height = (size.y * sharpness).to_int_clamped(1, 8192)
  if (canvas.width, canvas.height) != (width, height) {
    canvas.width = width
    canvas.height = height
  }
}

pub view Stage() {
  <canvas
    id="stage"
    role="application"
    tabindex="0"
    autofocus={session.latest.hint != :welcome}
    aria-label="The cheese. The arrow keys drift, and Space pierces a dead end."
    on.mount={await animate(element)}
    on.pointerdown={controls.press(event)}
    on.pointermove={controls.move(event)}
    on.pointerup={controls.lift(event)}
    on.pointercancel={controls.cancel(event)}
    on.pointerleave={controls.leave(event)}
    on.wheel={controls.scroll(event)}
    on.keydown.enter={session.ask(:pierce)}
    on.keydown.space={session.ask(:pierce)}
  ></canvas>
}
