// A call for the needle, from the breath's setting off for a dead end until the needle lands.
import ../rules/cheese { Cheese, has_only_aged }
import ./breath { Breath }
import ./needle { Needle }
import ./steering { route_to }

pub type Errand = drifting | going_to_pierce(end: Size) | awaiting_needle(lands_at: F64)

// A needle that has left the rind isn't turned aside.
pub fn Errand.go_and_pierce(edit self, end: Size) {
  if self is not :awaiting_needle(_) { self = :going_to_pierce(end) }
}

// Goes on with the errand for a frame that's `seconds` long, and ends at `now`. If a needle sets
// off in that time, it's returned.
pub fn Errand.carry_out(
  edit self,
  edit breath: Breath,
  edit cheese: Cheese,
  seconds: F64,
  now: F64,
) -> Needle? {
  claim has_only_aged(old cheese, cheese)

  match self {
    :drifting => {}
    :going_to_pierce(end) => {
      breath.drift(edit cheese, seconds, walk => route_to(walk, end).first())
      if breath.next is not none { return none }
      called = Needle.aimed(cheese.wander, now)
      self = if called is some(needle) { :awaiting_needle(needle.lands_at) } else { :drifting }
      return called
    }
    :awaiting_needle(lands_at) => {
      if now < lands_at { return none }
      cheese.pierce()
      self = :drifting
    }
  }

  none
}
