import browser
import vectors { vec2 }
import ./paint/scene { Scene }
import ./play/camera { Camera }
import ./wheel/paste { cheese_of }
import ./wheel/wheel { Wheel }

fn animate(canvas: HTMLCanvasElement) {
  (width, height) = Window.size()
  canvas.width = width
  canvas.height = height
  pen = canvas.get_context("2d") else return
  frame = Camera { distance: 0.0 }.frame(vec2(F64(width), F64(height)))
  made = Wheel.checked(1) else return
  var scene = Scene(made), cheese = cheese_of(made) else return
  loop {
    cheese.ripen()
    scene.stain.note_growth(cheese.mold)
    scene.paint(pen, cheese, frame)
    await sleep(50ms)
  }
}

view Page() {
  <main class="dark">
    <canvas role="img" aria-label="The cheese" on.mount={await animate(element)}></canvas>
  </main>
}
