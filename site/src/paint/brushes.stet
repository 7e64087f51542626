// Small helpers for painting on a canvas.
import browser
import math { tau }
import vectors
import ../play/camera { Frame }
import ../rules/grid { Point }

pub type Pen = CanvasRenderingContext2D

// A pen on a new canvas that isn't on the page.
pub fn new_pen(width: Int, height: Int) -> Pen {
  canvas = document.create_element("canvas")
  canvas.width = width
  canvas.height = height
  canvas.get_context("2d") else panic("a new canvas has a 2D context")
}

// `color_at` gets a point from (0, 0) to (1, 1), and gives red, green, blue and opacity up to 255.
pub fn picture_of(
  width: Int,
  height: Int,
  color_at: fn(Point) -> vectors.Vec4<F64>,
) -> HTMLCanvasElement {
  var bytes = List<u8>()
  for y in 0..height {
    for x in 0..width {
      color = color_at(vectors.vec2(F64(x) / F64(width), F64(y) / F64(height)))
      for part in [color.x, color.y, color.z, color.w] {
        bytes.push(u8(part.to_int_clamped(0, 255)))
      }
    }
  }

  pen = new_pen(width, height)
  pen.put_image_data(ImageData(Uint8ClampedArray(bytes), width), 0, 0)
  pen.canvas
}

// Makes the pen work in the wheel's units, with the frame filling its canvas.
pub fn look_through(pen: Pen, frame: Frame) {
  sharpness = F64(pen.canvas.width) / frame.size.x
  scale = frame.scale * sharpness
  shift = frame.size * (sharpness / 2.0) - frame.middle * scale
  pen.set_transform(scale, 0, 0, scale, shift.x, shift.y)
}

pub fn path_of(outline: [Point]) -> Path2D {
  path = Path2D()
  for corner in outline { path.line_to(corner.x, corner.y) }
  path.close_path()
  path
}

pub fn line(from: Point, to: Point) -> Path2D {
  path = Path2D()
  path.move_to(from.x, from.y)
  path.line_to(to.x, to.y)
  path
}

pub fn circle(middle: Point, radius: F64) -> Path2D {
  path = Path2D()
  path.arc(middle.x, middle.y, radius, 0, tau)
  path
}

pub fn fill(pen: Pen, path: Path2D, color: Str) {
  pen.fill_style = color
  pen.fill(path)
}

pub fn erase(pen: Pen, path: Path2D) {
  pen.global_composite_operation = :destination_out
  fill(pen, path, "black")
  pen.global_composite_operation = :source_over
}

pub fn stroke(pen: Pen, path: Path2D, color: Str, width: F64) {
  pen.stroke_style = color
  pen.line_width = width
  pen.stroke(path)
}

// A round gradient through evenly spaced colors, from the middle outward.
pub fn radial(pen: Pen, middle: Point, radius: F64, colors: [Str]) -> CanvasGradient {
  gradient = pen.create_radial_gradient(middle.x, middle.y, 0, middle.x, middle.y, radius)
  for i, color in colors {
    gradient.add_color_stop(F64(i) / F64(colors.size - 1), color)
  }

  gradient
}

pub fn linear(pen: Pen, from: Point, to: Point, colors: [Str]) -> CanvasGradient {
  gradient = pen.create_linear_gradient(from.x, from.y, to.x, to.y)
  for i, color in colors {
    gradient.add_color_stop(F64(i) / F64(colors.size - 1), color)
  }

  gradient
}

pub fn glow(pen: Pen, middle: Point, radius: F64, colors: [Str]) {
  pen.fill_style = radial(pen, middle, radius, colors)
  pen.fill(circle(middle, radius))
}

// A number from 0 to 1 that looks random, and is the same at every frame for one trait of an item.
pub fn scatter(item: Int, trait_number: Int) -> F64 {
  ((F64(item) * 12.9898 + F64(trait_number) * 78.233).sin() * 43758.5453).floor_mod(1.0)
}
