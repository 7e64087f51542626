// Everything that moves, and what a person can ask of it. Nothing here knows about the page.
import ../rules/cheese { Cheese }
import ../rules/grid { Point }
import ../rules/mold { Mold, ticks_a_second }
import ../wheel/paste { cheese_of }
import ../wheel/wheel { Wheel, WheelNumber }
import ./breath { Breath }
import ./camera { Camera, Frame }
import ./steering { route_toward }

const seconds_a_tick: F64 = 1.0 / F64(ticks_a_second)
const ticks_of_trail = 18

// What the breath drifts toward.
pub type Aim = nowhere | pixel(Point) | place(Point) | heading(Point)

pub type Request = aim(Aim) | switch_view

pub type Game {
  pub readonly wheel: Wheel,
  pub readonly cheese: Cheese,
  pub readonly breath: Breath,
  // Where the breath was at each of the last few ticks, newest first.
  pub readonly trail: List<Point> = [],
  pub readonly seconds: F64 = 0.0,
  pub readonly camera: Camera = Camera {},
  aim: Aim = :nowhere,
  pub screen: Point,
}

pub fn Game.new(number: WheelNumber, screen: Point) -> Game {
  made = Wheel.checked(number) else panic("wheel {number} has a spot that's out of reach")
  set = cheese_of(made) else panic("wheel {number} has a spot outside its chamber")
  Game { breath: Breath { at: set.wander.spot().at }, wheel: made, cheese: set, screen }
}

pub fn Game.frame(self) -> Frame { @camera.frame(@screen) }

pub fn Game.handle(edit self, request: Request) {
  match request {
    :aim(aim) => @aim = aim
    :switch_view => @camera.wanted_distance = if @camera.is_pulled_back() { 0.0 } else { 1.0 }
  }
}

// The mold grows in ticks of its own, so that its pace is the same at any frame rate.
pub fn Game.advance(edit self, seconds: F64, after_tick: fn(Mold)) {
  @seconds += seconds
  target = @target()
  @breath.drift(edit @cheese, seconds, walk => route_toward(walk, try target).first())
  @camera.follow(@breath.at, seconds)
  while F64(@cheese.mold.now + 1) * seconds_a_tick <= @seconds {
    @cheese.ripen()
    after_tick(@cheese.mold)
    @trail.insert(0, @breath.at)
    @trail.truncate(ticks_of_trail)
  }
}

// The breath rests while the whole window is being looked at.
fn Game.target(self) -> Point? {
  if @camera.is_pulled_back() { return none }
  match @aim {
    :nowhere => none
    :pixel(pixel) => @frame().to_wheel(pixel)
    :place(place) => place
    :heading(heading) => @breath.at + (try heading.normalize()) * 110.0
  }
}
