// Packs each chamber with curds. A curd is all that's nearer to its middle than to any other's, so
// this file only has to choose the middles.
import math { pi, tau }
import random { Rng }
import vectors { vec2 }
import ../rules/grid { Point }
import ./shapes { crossings, distance, distance_to_edge, ease, is_inside, mirrored, origin, polar }
import ./tracery { Hollow, Ring, glass_radius }

const curd_area = 17_000.0
const sample_spacing = 14.0

// How far a curd strays from its ring's pattern, so that no two chambers are quite alike.
const straying = 13.0

pub type Tint = ivory | cream | butter | honey | amber

pub data Curd { middle: Point, tint: Tint }

pub data Chamber { outline: List<Point>, hollow: Hollow, curds: List<Curd> }

// How far a point is inside the chamber's wall. It's negative outside.
pub fn Chamber.depth_of(self, point: Point) -> F64 {
  depth = distance_to_edge(@outline, point)
  if is_inside(@outline, point) { depth } else { -depth }
}

// Curds are soft, so their straight seams are bent by a gentle swell that dies away at the wall.
pub fn Chamber.bend(self, point: Point) -> Point {
  swell = vec2((point.y / 31.0 + point.x / 83.0).sin(), (point.x / 29.0 - point.y / 71.0).sin())
  point + swell * (6.0 * ease(10.0, 50.0, distance_to_edge(@outline, point)))
}

// Every chamber of a ring gets the same mirrored pattern, which is what makes the wheel a rose.
pub fn pack(ring: Ring, has_pale_rosette: Bool, edit rng: Rng) -> List<Chamber> {
  pattern = design_pattern(ring, has_pale_rosette, edit rng)
  ring.turns.map(angle => {
    turn = polar(1.0, angle)
    Chamber {
      outline: ring.outline.map(point => point.rotate(turn)),
      hollow: Hollow { ..ring.hollow, at: ring.hollow.at.rotate(turn) },
      curds: pattern.map(curd => {
        stray = polar(straying * rng.float(), tau * rng.float())
        Curd { ..curd, middle: curd.middle.rotate(turn) + stray }
      }),
    }
  })
}

fn design_pattern(ring: Ring, has_pale_rosette: Bool, edit rng: Rng) -> List<Curd> {
  samples = samples_of_half(ring.outline)
  rosette = half_rosette(ring.hollow)
  wanted = F64(samples.size) * sample_spacing * sample_spacing / curd_area
  var middles = copy rosette
  while F64(middles.size) < wanted { middles.push(roomy_place(samples, middles, edit rng)) }
  for _ in 0..4 { settle(edit middles, rosette.size, samples) }

  var curds = List<Curd>()
  for i, middle in middles {
    tints = if (i < rosette.size) == has_pale_rosette {
      [Tint.ivory, :cream, :butter]
    } else {
      [Tint.amber, :honey, :butter]
    }

    tint = tints[if i < rosette.size { i % 2 } else { rng.below(3) }]
    curds.extend([Curd { middle, tint }, Curd { middle: mirrored(middle), tint }])
  }

  curds
}

// Curds in a circle round the hollow, so that their seams run out from it like spokes.
fn half_rosette(hollow: Hollow) -> List<Point> {
  count = if hollow.radius > 55.0 { 4 } else { 3 }
  List.filled_by(
    count,
    i => hollow.at + polar(hollow.radius + 36.0, pi * (F64(i) + 0.5) / F64(count)),
  )
}

// Points that are spread evenly over the half of an outline where y is positive.
fn samples_of_half(outline: [Point]) -> List<Point> {
  var samples = List<Point>(), y = sample_spacing / 2.0
  while y < glass_radius {
    for span in crossings(outline, y).chunks(2) {
      samples.append(shapes.points_along(vec2(span[0], y), vec2(span[1], y), sample_spacing))
    }

    y += sample_spacing
  }

  samples
}

fn roomy_place(samples: [Point], taken: [Point], edit rng: Rng) -> Point {
  rng.sample(samples, 12).max_by(place => distance(place, taken[nearest(taken, place)]))
    else panic("a chamber isn't empty")
}

fn nearest(middles: [Point], point: Point) -> Size {
  var best = 0
  for i, middle in middles {
    if (middle - point).length_squared() < (middles[best] - point).length_squared() { best = i }
  }

  best
}

// Moves each middle but the first few to the center of its curd, which evens out their sizes.
fn settle(edit middles: List<Point>, fixed_count: Size, samples: [Point]) {
  var sums = List.filled(middles.size, origin), counts = List.filled(middles.size, 0.0)
  for sample in samples {
    owner = nearest(middles, sample)
    sums[owner] += sample
    counts[owner] += 1.0
  }

  for i in fixed_count..middles.size {
    if counts[i] > 0.0 { middles[i] = sums[i] * (1.0 / counts[i]) }
  }
}
