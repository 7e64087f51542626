// Where a needle may bore through a wall.
import ../rules/maze { Spot }
import ./curds { Chamber }
import ./shapes { distance }
import ./tracery { wall_width }

pub const bore_width = 16.0
const longest_bore = 140.0

// How far a bore's middle can stray outside a chamber before its edge is past that chamber's wall.
const leeway: F64 = (wall_width - bore_width) / 2.0

// A bore has to be short, and keep to its own two chambers and their walls. Otherwise it would show
// air and blue on the glass of a third, which may be sealed.
pub fn can_bore(from: Spot, to: Spot, chambers: [Chamber]) -> Bool {
  length = distance(from.at, to.at)
  if length > longest_bore { return false }

  // Each step is as long as the room that there is to spare, so it can't skip a place with none.
  var along = 0.0
  while along < length {
    point = from.at.mix(to.at, along / length)
    depth = max(chambers[from.chamber].depth_of(point), chambers[to.chamber].depth_of(point))
    room = depth + leeway
    if room < 0.5 { return false }
    along += room
  }

  true
}
