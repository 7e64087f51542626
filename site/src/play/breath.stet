// The breath as it's seen, gliding from one spot to the next.
import ../rules/cheese { Cheese }
import ../rules/grid { Point }
import ../rules/wander { Wander }
import ../wheel/shapes { distance }

const speed_in_crack = 150.0
const speed_in_hollow = 85.0

// It's on its way from the wander's spot to `next`, or else it's resting on that spot.
pub data Breath { at: Point, next: Size? = none, speed: F64 = 0.0 }

// At each spot that it comes to, `choose` gives the next, or none to rest there.
pub fn Breath.drift(edit self, edit cheese: Cheese, seconds: F64, choose: fn(Wander) -> Size?) {
  top_speed = if cheese.wander.spot().is_in_hollow { speed_in_hollow } else { speed_in_crack }
  @speed += (top_speed - @speed) * (1.0 - (-5.0 * seconds).exp())
  @glide(edit cheese, @speed * seconds, choose)
}

// The same, but it goes a given length, unless it comes to rest first.
pub fn Breath.glide(edit self, edit cheese: Cheese, length: F64, choose: fn(Wander) -> Size?) {
  var left = length
  loop {
    if @next is none { @next = choose(cheese.wander) }
    next = @next else break
    place = cheese.wander.place_of(next)
    gap = distance(@at, place)
    if gap > left {
      @at = @at.mix(place, left / gap)
      return
    }

    if not cheese.step(next) { panic("the breath only chooses a way that's open") }
    left -= gap
    @at = place
    @next = none
  }

  @speed = 0.0
}
