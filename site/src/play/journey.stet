// The breath's rush to a place that was chosen on the distant window. It takes every step on the
// way, as it does when it drifts, so the cheese and its saves know nothing of journeys.
import ../rules/cheese { Cheese }
import ../rules/grid { Point }
import ../rules/wander { Wander }
import ../wheel/shapes { distance }
import ./breath { Breath }
import ./steering { route_nearest }

// The view takes a little less to drift in.
const seconds_a_journey = 2.0

// A place that's chosen waits until any piercing is done, and then the journey to it begins.
pub type Trip = staying | chosen(place: Point, chosen_at: F64) | under_way(Journey)

pub type Journey {
  pub readonly end: Point,
  // For each spot on the way but the last, the one that comes next.
  onward: Map<Size, Size>,
  length: F64,
  seconds: F64 = 0.0,
}

pub fn Journey.new(wander: Wander, breath: Breath, place: Point) -> Journey {
  var spot = breath.next else wander.at
  var onward = Map<Size, Size>(), length = distance(breath.at, wander.place_of(spot))
  for next in route_nearest(wander, spot, place) {
    onward[spot] = next
    length += distance(wander.place_of(spot), wander.place_of(next))
    spot = next
  }

  Journey { end: wander.place_of(spot), onward, length }
}

pub fn Journey.is_over(self) -> Bool { @seconds >= seconds_a_journey }

// The breath is fastest at first, while the whole window can be seen.
fn Journey.length_left(self) -> F64 { @length * (1.0 - @seconds / seconds_a_journey).powi(3) }

pub fn Journey.carry(edit self, edit breath: Breath, edit cheese: Cheese, seconds: F64) {
  before = @length_left()
  @seconds += seconds

  // The last frame goes all the way, so that no rounding leaves the breath just short.
  length = if @is_over() { F64.infinity() } else { before - @length_left() }
  breath.glide(edit cheese, length, walk => @onward.get(walk.at))
}
