// The walls that divide the wheel into chambers, as stone divides a rose window. There's a round
// heart, two rings of petals, and a ring of spandrels between the outer petals and the rind.
import math { pi }
import random { Rng }
import vectors { vec2 }
import ../rules/grid { Point }
import ./shapes { mirrored, polar }

// The glass ends here, and the rind begins.
pub const glass_radius = 1200.0
pub const rind_radius = 1310.0
pub const wall_width = 34.0

const curve_steps = 16

pub data Hollow { at: Point, radius: F64 }

// One ring of chambers. Its shape is that of a chamber that lies along the x axis, and its turns
// are the angles at which that's repeated.
pub data Ring { outline: List<Point>, hollow: Hollow, turns: List<F64> }

pub fn design_rings(edit rng: Rng) -> List<Ring> {
  petals = [8, 10, 12][rng.below(3)]
  half = pi / F64(petals)
  upright = List.filled_by(petals, i => F64(2 * i) * half - pi / 2.0)
  between = upright.map(turn => turn + half)

  heart = 280.0 + 30.0 * rng.float()
  inner_arch = arch(560.0 + 40.0 * rng.float(), 730.0 + 30.0 * rng.float(), half)
  outer_arch = arch(830.0 + 40.0 * rng.float(), glass_radius, half)
  [
    Ring {
      outline: circle(heart, 2 * petals * curve_steps),
      hollow: hollow(0.0, 62.0),
      turns: [-pi / 2.0],
    },
    Ring {
      outline: both_sides(arc(heart, 0.0, half) + inner_arch),
      hollow: hollow(570.0, 40.0),
      turns: upright,
    },
    Ring {
      outline: both_sides(beside(inner_arch, half) + outer_arch),
      hollow: hollow(920.0, 50.0),
      turns: between,
    },
    Ring {
      outline: both_sides(beside(outer_arch, half) + arc(glass_radius, half, 0.0)),
      hollow: hollow(1115.0, 28.0),
      turns: upright,
    },
  ]
}

fn hollow(from_middle: F64, radius: F64) -> Hollow { Hollow { at: vec2(from_middle, 0.0), radius } }

fn curve(point_at: fn(F64) -> Point) -> List<Point> {
  List.filled_by(curve_steps + 1, i => point_at(F64(i) / F64(curve_steps)))
}

fn circle(radius: F64, corners: Size) -> List<Point> {
  List.filled_by(corners, i => polar(radius, 2.0 * pi * F64(i) / F64(corners)))
}

fn arc(radius: F64, from: F64, to: F64) -> List<Point> {
  curve(share => polar(radius, from + (to - from) * share))
}

// One side of a pointed arch, which springs from the angle `half` and has its tip on the x axis.
fn arch(spring: F64, tip: F64, half: F64) -> List<Point> {
  sweep = 1.15
  curve(share => {
    height = (sweep * share).sin() / sweep.sin()
    width = ((sweep * share).cos() - sweep.cos()) / (1.0 - sweep.cos())
    polar(spring + (tip - spring) * height, half * width)
  })
}

// The same side of an arch, as the floor of the chamber that sits between two such arches.
fn beside(arch_side: [Point], half: F64) -> List<Point> {
  arch_side.map(point => mirrored(point).rotate(polar(1.0, half)))
}

// Closes a line that begins and ends on the x axis with its mirror image.
fn both_sides(side: [Point]) -> List<Point> {
  side + side[1..side.size - 1].reversed().map(mirrored)
}
