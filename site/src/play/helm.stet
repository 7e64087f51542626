// What steers the breath while it drifts: the mouse, a finger or the keys.
import ../rules/grid { Point }
import ../rules/wander { Wander }
import ../wheel/shapes { distance, origin }
import ./camera { Frame }
import ./steering { bore_along, route_toward }

// A hand may nudge the mouse by this many pixels without meaning to.
const mouse_slip = 8.0

// A key draws the breath toward a place that's this far ahead.
const key_reach = 110.0

// What the breath drifts toward: the mouse's pixel, a finger's, a place in the wheel, or a key's
// way.
pub type Aim = nowhere | mouse(Point) | finger(Point) | place(Point) | heading(Point)

pub type Helm {
  pub readonly aim: Aim = :nowhere,
  // The furthest that the breath has got along its heading. The target is measured from here, so
  // that it holds still while the breath backs round a curd.
  headway: Point = origin,
  // Where the mouse is lying still. `rest_mouse` lays it there, and `steer` takes it up again.
  still_mouse: Point? = none,
}

pub fn Helm.new() -> Helm { Helm {} }

pub fn Helm.steer(edit self, aim: Aim, breath_at: Point) {
  if aim is :mouse(pixel) {
    if @still_mouse is some(lay_at) and distance(pixel, lay_at) <= mouse_slip { return }
    @still_mouse = none
  }

  if aim != @aim { (@aim, @headway) = (aim, breath_at) }
}

// The mouse is lying here, and doesn't steer until it has really been moved.
pub fn Helm.rest_mouse(edit self, pixel: Point) {
  if @aim is :mouse(_) { @aim = :nowhere }
  @still_mouse = pixel
}

pub fn Helm.rest_mouse_if_steering(edit self) {
  if @aim is :mouse(pixel) { @rest_mouse(pixel) }
}

// Goes on toward a place in the wheel, wherever that comes to be on the screen.
pub fn Helm.keep_to(edit self, place: Point) { @aim = :place(place) }

pub fn Helm.drop_aim(edit self) { @aim = :nowhere }

pub fn Helm.note_headway(edit self, breath_at: Point) {
  if @aim is :heading(heading) and (breath_at - @headway).dot(heading) > 0.0 {
    @headway = breath_at
  }
}

pub fn Helm.restart_headway(edit self, breath_at: Point) { @headway = breath_at }

pub fn Helm.target(self, frame: Frame) -> Point? {
  match @aim {
    :nowhere => none
    :mouse(pixel) | :finger(pixel) => frame.to_wheel(pixel)
    :place(place) => place
    :heading(heading) => @headway + (try heading.normalize()) * key_reach
  }
}

// A key can't say how far to go, so it takes a bore that it points along. It doesn't while the
// breath is backing round a curd, or the breath could go to and fro through that bore for ever.
pub fn Helm.next_step(self, wander: Wander, target: Point) -> Size? {
  if @aim is :heading(heading) and (wander.spot().at - @headway).dot(heading) >= 0.0 {
    if bore_along(wander, heading) is some(end) { return end }
  }

  route_toward(wander, target).first()
}
