import browser
import vectors { vec2 }
import ./paint/brushes { look_through }
import ./paint/glass { Coat, Glass }
import ./paint/tiles { Layer }
import ./play/camera { Camera }
import ./wheel/wheel { Wheel }

fn paint(canvas: HTMLCanvasElement) {
  (width, height) = Window.size()
  canvas.width = width
  canvas.height = height
  pen = canvas.get_context("2d") else return
  frame = Camera {}.frame(vec2(F64(width), F64(height)))
  look_through(pen, frame)
  glass = Glass(Wheel.checked(1) else return)
  for coat in Coat.all {
    var layer = Layer { coat }
    layer.draw(pen, glass, frame, 0)
  }
}

view Page() {
  <main class="dark">
    <canvas role="img" aria-label="The cheese" on.mount={paint(element)}></canvas>
  </main>
}
