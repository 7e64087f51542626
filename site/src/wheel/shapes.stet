// Plane geometry. An outline is a polygon's corners in order.
import vectors { vec2 }
import ../rules/grid { Point }

pub const origin: Point = vec2(0.0, 0.0)

pub fn polar(radius: F64, angle: F64) -> Point { vec2(angle.cos(), angle.sin()) * radius }

pub fn angle_of(point: Point) -> F64 { point.y.atan2(point.x) }

pub fn distance(a: Point, b: Point) -> F64 { (a - b).length() }

pub fn mirrored(point: Point) -> Point { vec2(point.x, -point.y) }

// Eases from 0 to 1 as x goes from `from` to `to`, which may be the smaller.
pub fn ease(from: F64, to: F64, x: F64) -> F64 {
  share = ((x - from) / (to - from)).clamp(0.0, 1.0)
  share * share * (3.0 - 2.0 * share)
}

// Points from `from` to `to`, including both, which are at most `spacing` apart.
pub fn points_along(from: Point, to: Point, spacing: F64) -> List<Point> {
  steps = (distance(from, to) / spacing).ceil().to_int_clamped(1, 10_000)
  List.filled_by(steps + 1, i => from.mix(to, F64(i) / F64(steps)))
}

// Each x at which a level line crosses the outline, from left to right.
pub fn crossings(outline: [Point], y: F64) -> List<F64> {
  var found = List<F64>()
  for i, a in outline {
    b = outline[(i + 1) % outline.size]
    if (a.y <= y) != (b.y <= y) { found.push(a.x + (b.x - a.x) * (y - a.y) / (b.y - a.y)) }
  }

  found.sort_with((a, b) => a < b)
  found
}

pub fn is_inside(outline: [Point], point: Point) -> Bool {
  crossings(outline, point.y).count(x => x < point.x) % 2 == 1
}

pub fn distance_to_edge(outline: [Point], point: Point) -> F64 {
  var nearest = F64.infinity()
  for i, a in outline {
    edge = outline[(i + 1) % outline.size] - a
    share = ((point - a).dot(edge) / max(edge.length_squared(), 1e-9)).clamp(0.0, 1.0)
    nearest = min(nearest, (a + edge * share - point).length_squared())
  }

  nearest.sqrt()
}

// Cuts along a line through `through`, and drops the side that `facing` points to.
pub fn cut(outline: [Point], through: Point, facing: Point) -> List<Point> {
  var kept = List<Point>()
  for i, a in outline {
    b = outline[(i + 1) % outline.size]
    (past_a, past_b) = ((a - through).dot(facing), (b - through).dot(facing))
    if past_a <= 0.0 { kept.push(a) }
    if (past_a <= 0.0) != (past_b <= 0.0) { kept.push(a.mix(b, past_a / (past_a - past_b))) }
  }

  kept
}

// The same outline, with a corner at every `spacing` along it.
fn evenly_spaced(outline: [Point], spacing: F64) -> List<Point> {
  var points = List<Point>(), next = 0.0
  for i, a in outline {
    b = outline[(i + 1) % outline.size]
    length = distance(a, b)
    while next < length {
      points.push(a.mix(b, next / length))
      next += spacing
    }

    next -= length
  }

  points
}

// Wears an outline's corners down, over a few times `spacing`.
pub fn rounded(outline: [Point], spacing: F64) -> List<Point> {
  var points = evenly_spaced(outline, spacing)
  for _ in 0..8 {
    points = List.filled_by(points.size, i => points[i].mix(points[(i + 1) % points.size], 0.5))
  }

  points
}
