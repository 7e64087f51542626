// The color of blue, by how ripe and how vigorous it is.
import vectors { vec3 }
import ../rules/mold { ticks_to_ripen }
import ../wheel/shapes { ease }

type Rgb = vectors.Vec3<F64>

// Each runs from sea green to cobalt. Blue is pale at its fringe, and deep where it's vigorous.
const fringe: List<Rgb> = [
  vec3(96.0, 208.0, 172.0), vec3(52.0, 174.0, 190.0), vec3(36.0, 112.0, 214.0),
]

const deep: List<Rgb> = [
  vec3(26.0, 158.0, 122.0), vec3(10.0, 104.0, 152.0), vec3(10.0, 42.0, 176.0),
]

// Vigor beyond this looks no different.
pub const deepest_vigor = 640

// Firm curd never takes the full color, so the veins still show inside a bloom.
pub fn vigor_seen(vigor: u16, firmness: u8) -> Int {
  min(Int(vigor), max(deepest_vigor - 5 * Int(firmness), 200))
}

// Red, green, blue and opacity.
pub fn color_of_blue(ripeness: Int, vigor: Int) -> List<u8> {
  age = F64(ripeness) / F64(ticks_to_ripen)
  depth = ease(0.0, F64(deepest_vigor), F64(vigor))
  color = along(fringe, age).mix(along(deep, age), depth)
  opacity = 205.0 * ease(0.0, 130.0, F64(vigor)) + 40.0 * depth
  [color.x, color.y, color.z, opacity].map(part => u8(part.round().to_int_clamped(0, 255)))
}

fn along(colors: [Rgb], share: F64) -> Rgb {
  if share < 0.5 {
    colors[0].mix(colors[1], 2.0 * share)
  } else {
    colors[1].mix(colors[2], 2.0 * share - 1.0)
  }
}

expect color_of_blue(0, 0)[3] == 0
expect color_of_blue(0, 3000) == [26, 158, 122, 245]
expect color_of_blue(ticks_to_ripen, 3000) == [10, 42, 176, 245]

type Share = Int where 0 <= it <= 500

test "older or stronger blue is never paler" (
  ripeness: Share,
  vigor: Share,
  time: Share,
  air: Share,
) {
  before = color_of_blue(ripeness, vigor)
  after = color_of_blue(ripeness + time, vigor + air)
  expect after[0] <= before[0] and after[1] <= before[1] and after[3] >= before[3]
}
