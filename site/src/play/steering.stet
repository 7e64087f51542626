// Chooses the breath's way. While it drifts it looks only a short way ahead, so that it rounds a
// curd by itself but leaves the wandering to the person.
import ../rules/grid { Point }
import ../rules/maze { steps_to }
import ../rules/wander { Wander }
import ../wheel/shapes { distance }

const foresight = 420.0

// A longer way has to end nearer the target by this share of its extra length.
const reluctance = 0.18

// A dead end counts as reached from this far along its crack.
pub const dead_end_reach = 36.0

// The keys have eight headings, and one of them is always this well aligned with a bore.
const least_alignment = 0.92

// How far it is to each spot that's in range, and the step before it.
data Survey { lengths: Map<Size, F64> = Map(), came_from: Map<Size, Size> = Map() }

data Lead { spot: Size, from: Size, length: F64 }

fn is_shorter(a: Lead, b: Lead) -> Bool { a.length < b.length }

fn survey(wander: Wander, start: Size, range: F64 = foresight) -> Survey {
  var found = Survey {}, leads = Heap<Lead>()
  leads.push(Lead { spot: start, from: start, length: 0.0 }, is_shorter)
  while leads.pop(is_shorter) is some(lead) and lead.length <= range {
    if found.lengths.has(lead.spot) { continue }
    found.lengths[lead.spot] = lead.length
    found.came_from[lead.spot] = lead.from
    for spot in wander.exits(lead.spot) {
      if found.lengths.has(spot) { continue }
      length = lead.length + distance(wander.place_of(lead.spot), wander.place_of(spot))
      leads.push(Lead { spot, from: lead.spot, length }, is_shorter)
    }
  }

  found
}

pub fn route_to(wander: Wander, spot: Size) -> List<Size> {
  steps_to(survey(wander, wander.at, range: 2.0 * foresight).came_from, spot)
}

pub fn route_toward(wander: Wander, target: Point) -> List<Size> {
  found = survey(wander, wander.at)
  best = found.lengths.keys()
    .min_by(spot => distance(wander.place_of(spot), target) + reluctance * found.lengths[spot])
  steps_to(found.came_from, best else wander.at)
}

// The shortest way, however long, to the spot that's nearest a place of all that can be reached.
pub fn route_nearest(wander: Wander, start: Size, place: Point) -> List<Size> {
  found = survey(wander, start, range: F64.infinity())
  nearest = found.lengths.keys().min_by(spot => distance(wander.place_of(spot), place))
  steps_to(found.came_from, nearest else start)
}

// The far end of a bore that runs along a heading more nearly than any other way from here does.
pub fn bore_along(wander: Wander, heading: Point) -> Size? {
  best = try wander.exits(wander.at).max_by(exit => alignment(wander, exit, heading))
  is_bore = not wander.spot().cracks.has(best)
  if is_bore and alignment(wander, best, heading) > least_alignment { best } else { none }
}

// The cosine of the angle between a heading and the way to a spot.
fn alignment(wander: Wander, spot: Size, heading: Point) -> F64 {
  (wander.place_of(spot) - wander.spot().at).normalize_or_zero().dot(heading.normalize_or_zero())
}

// The nearest dead end that can be pierced, if one is within reach of a spot.
pub fn dead_end_near(wander: Wander, spot: Size) -> Size? {
  survey(wander, spot, range: dead_end_reach).lengths
    .keys()
    .first_where(end => wander.can_pierce(end))
}
