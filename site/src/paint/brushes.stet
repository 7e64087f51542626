// Small helpers for painting on a canvas.
import browser
import math { tau }
import ../play/camera { Frame }
import ../rules/grid { Point }

pub type Pen = CanvasRenderingContext2D

// A pen on a new canvas that isn't on the page.
pub fn new_pen(width: Int, height: Int) -> Pen {
  canvas = document.create_element("canvas")
  canvas.width = width
  canvas.height = height
  canvas.get_context("2d") else panic("a new canvas has a 2D context")
}

// Makes the pen work in the wheel's units, with the frame filling its canvas.
pub fn look_through(pen: Pen, frame: Frame) {
  sharpness = F64(pen.canvas.width) / frame.size.x
  scale = frame.scale * sharpness
  shift = frame.size * (sharpness / 2.0) - frame.middle * scale
  pen.set_transform(scale, 0, 0, scale, shift.x, shift.y)
}

pub fn path_of(outline: [Point]) -> Path2D {
  path = Path2D()
  for corner in outline { path.line_to(corner.x, corner.y) }
  path.close_path()
  path
}

pub fn line(from: Point, to: Point) -> Path2D {
  path = Path2D()
  path.move_to(from.x, from.y)
  path.line_to(to.x, to.y)
  path
}

pub fn circle(middle: Point, radius: F64) -> Path2D {
  path = Path2D()
  path.arc(middle.x, middle.y, radius, 0, tau)
  path
}

pub fn fill(pen: Pen, path: Path2D, color: Str) {
  pen.fill_style = color
  pen.fill(path)
}

pub fn erase(pen: Pen, path: Path2D) {
  pen.global_composite_operation = :destination_out
  fill(pen, path, "black")
  pen.global_composite_operation = :source_over
}

pub fn stroke(pen: Pen, path: Path2D, color: Str, width: F64) {
  pen.stroke_style = color
  pen.line_width = width
  pen.stroke(path)
}

// A round gradient through evenly spaced colors, from the middle outward.
pub fn radial(pen: Pen, middle: Point, radius: F64, colors: [Str]) -> CanvasGradient {
  gradient = pen.create_radial_gradient(middle.x, middle.y, 0, middle.x, middle.y, radius)
  for i, color in colors {
    gradient.add_color_stop(F64(i) / F64(colors.size - 1), color)
  }

  gradient
}

pub fn linear(pen: Pen, from: Point, to: Point, colors: [Str]) -> CanvasGradient {
  gradient = pen.create_linear_gradient(from.x, from.y, to.x, to.y)
  for i, color in colors {
    gradient.add_color_stop(F64(i) / F64(colors.size - 1), color)
  }

  gradient
}

pub fn glow(pen: Pen, middle: Point, radius: F64, colors: [Str]) {
  pen.fill_style = radial(pen, middle, radius, colors)
  pen.fill(circle(middle, radius))
}
