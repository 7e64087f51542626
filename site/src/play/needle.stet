// One visit of the cheesemaker's needle: the line that it takes, and how far in it is.
import ../rules/grid { Point }
import ../rules/wander { Wander }
import ../wheel/shapes { distance, ease }
import ../wheel/tracery { rind_radius }

const seconds_going_in = 1.3
const seconds_held = 0.35
const seconds_coming_out = 1.2

pub data Needle {
  // It goes in a straight line from `entry`, on the rind, to `tip`. The bore is the last part.
  entry: Point,
  bore_start: Point,
  tip: Point,
  // The chamber that it unseals, unless that was open already.
  unseals: u8?,
  lands_at: F64,
}

// A needle for the dead end that the breath is at.
pub fn Needle.aimed(wander: Wander, now: F64) -> Needle? {
  if not wander.can_pierce(wander.at) { return none }
  beyond = wander.maze.spots[try wander.spot().beyond]
  unseals: u8? = if wander.is_sealed_beyond(wander.at) { beyond.chamber } else { none }
  Needle.through(wander.spot().at, beyond.at, unseals, now + seconds_going_in)
}

// The needles that made a wander's bores, so long ago that only their faint shafts are left.
pub fn needles_of(wander: Wander) -> List<Needle> {
  wander.bores.map(
    (end, beyond) => Needle.through(wander.place_of(end), wander.place_of(beyond), none, -60.0)
  )
}

// It comes from the nearer side of the rind.
fn Needle.through(here: Point, there: Point, unseals: u8?, lands_at: F64) -> Needle {
  (bore_start, tip) = if there.length() > here.length() { (there, here) } else { (here, there) }
  Needle {
    entry: on_rind(tip, (bore_start - tip).normalize_or_zero()),
    bore_start,
    tip,
    unseals,
    lands_at,
  }
}

fn on_rind(from: Point, direction: Point) -> Point {
  along = from.dot(direction)
  length = (along * along + rind_radius * rind_radius - from.length_squared()).sqrt() - along
  from + direction * length
}

pub fn Needle.length(self) -> F64 { distance(@entry, @tip) }

// How much of the way in its point is, from 0 to 1. It slows as it comes to the wall.
pub fn Needle.depth(self, now: F64) -> F64 {
  to_go = (@lands_at - now) / seconds_going_in
  gone = (now - @lands_at - seconds_held) / seconds_coming_out
  1.0 - max(to_go, gone).clamp(0.0, 1.0).powi(3)
}

// How much of its light has come in, from 0 to 1.
pub fn Needle.light(self, now: F64) -> F64 { ease(@lands_at, @lands_at + 1.5, now) }
