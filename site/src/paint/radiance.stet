// The light that the window throws into the cave. It's a blur of the window as it has just been
// painted, so it turns blue as the cheese does.
import browser
import vectors { vec2 }
import ../play/camera { Frame }
import ../wheel/shapes { origin }
import ../wheel/tracery { rind_radius }
import ./brushes { Pen, glow, look_through, new_pen }

pub type Radiance { sharp: Pen, blurred: Pen }

pub fn Radiance.new() -> Radiance {
  Radiance { sharp: new_pen(256, 256), blurred: new_pen(32, 32) }
}

pub fn Radiance.paint(self, pen: Pen, frame: Frame, strength: F64) {
  @gather(pen.canvas, frame)
  pen.save()
  pen.global_composite_operation = :lighter
  pen.global_alpha = 0.13 * strength
  pen.draw_image(@blurred.canvas, -rind_radius, -rind_radius, 2.0 * rind_radius, 2.0 * rind_radius)

  // On the floor it lies upside down, wide and shallow.
  pen.global_alpha = 0.6 * strength
  pen.translate(0, rind_radius + 200.0)
  pen.scale(1.25 * rind_radius, -205.0)
  pen.draw_image(@blurred.canvas, -1, -1, 2, 2)
  pen.restore()
}

fn Radiance.gather(self, screen: HTMLCanvasElement, frame: Frame) {
  @sharp.reset()
  look_through(@sharp, Frame { middle: origin, scale: 1.0, size: vec2(2.0, 2.0) * rind_radius })
  corner = frame.to_wheel(origin)
  @sharp.draw_image(
    screen,
    corner.x,
    corner.y,
    frame.size.x / frame.scale,
    frame.size.y / frame.scale,
  )
  @sharp.global_composite_operation = :destination_in
  glow(@sharp, origin, rind_radius, ["black", "black", "black", "#000c", "transparent"])

  @blurred.reset()
  @blurred.image_smoothing_quality = :high
  @blurred.draw_image(@sharp.canvas, 0, 0, @blurred.canvas.width, @blurred.canvas.height)
}
