// Everything that moves, and what a person can ask of it. Nothing here knows about the page.
import ../rules/cheese { Cheese, has_only_aged }
import ../rules/diary { moves_in, walk_in }
import ../rules/grid { Point }
import ../rules/mold { Mold, ticks_a_second }
import ../rules/retrace { retraced }
import ../wheel/paste { cheese_of }
import ../wheel/wheel { Wheel, WheelNumber }
import ./breath { Breath }
import ./camera { Camera, Frame }
import ./cues { Cues }
import ./doubles { is_rushing_in }
import ./errand { Errand }
import ./helm { Aim, Helm }
import ./journey { Journey, Trip }
import ./meaning { Meaning, meaning_of_key, meaning_of_press }
import ./needle { Needle, needles_of }
import ./steering { dead_end_near, route_to }

const seconds_a_tick: F64 = 1.0 / F64(ticks_a_second)
const ticks_of_trail = 18

pub type Request =
  | aim(Aim)
  // The heading of the keys that are still down, when one repeats or is let go.
  | keep_heading(Point)
  | let_go
  // The mouse is lying here, and isn't pointing at anything.
  | rest_mouse(Point)
  | click(Point)
  | tap(Point)
  | pierce
  | switch_view
  | zoom(factor: F64)

pub type Game {
  pub readonly wheel: Wheel,
  pub readonly cheese: Cheese,
  pub readonly seconds: F64 = 0.0,
  pub readonly breath: Breath,
  // Where the breath was at each of the last few ticks, newest first.
  pub readonly trail: List<Point> = [],
  pub readonly needles: List<Needle> = [],
  // A journey moves the breath if one is under way, or else any errand does, or else the helm.
  pub readonly trip: Trip = :staying,
  pub readonly errand: Errand = :drifting,
  helm: Helm = Helm(),
  pub readonly cues: Cues = Cues {},
  pub readonly camera: Camera = Camera {},
  pub screen: Point,
  pub readonly has_begun: Bool = false,
  // A press from before the first frame wasn't aimed at anything in the window.
  pub readonly has_been_shown: Bool = false,
}
  claim identical(@cheese.wander.maze, @wheel.maze)
  // Pulling back leaves nothing that would move the breath on the way in again, unless it's held.
  claim if @camera.is_pulled_back() { @helm.aim is not (:mouse(_) | :place(_)) }
  // No request and no frame fades the blue, or swaps the cheese or its wheel for another.
  claim every method {
    has_only_aged(old @cheese, @cheese) and identical(@wheel, old @wheel)
  }

pub fn Game.new(number: WheelNumber, screen: Point, has_begun: Bool = false) -> Game {
  claim result.errand is :drifting

  wheel = Wheel(number)
  cheese = fresh_cheese(wheel)
  Game { breath: Breath { at: cheese.wander.spot().at }, wheel, cheese, has_begun, screen }
}

// Goes on from a diary's marks, pulled back. It's none if the wheel doesn't allow their walk.
pub fn Game.resumed(number: WheelNumber, marks: [u8], screen: Point) -> Game? {
  claim if result is some(game) { game.errand is :drifting and game.camera.is_pulled_back() }
  claim if result is some(game) { walk_in(game.cheese.diary.marks) == walk_in(marks) }

  wheel = Wheel(number)
  cheese = try retraced(fresh_cheese(wheel), moves_in(marks))
  at = cheese.wander.spot().at
  Game {
    breath: Breath { at },
    needles: needles_of(cheese.wander),
    seconds: F64(cheese.mold.now) * seconds_a_tick,
    has_begun: true,
    camera: Camera { focus: at },
    wheel,
    cheese,
    screen,
  }
}

fn fresh_cheese(wheel: Wheel) -> Cheese {
  cheese_of(wheel) else panic("wheel {wheel.number} has a spot outside its chamber")
}

pub fn Game.has_stepped(self) -> Bool { @cheese.wander.visited.size > 1 }

pub fn Game.frame(self) -> Frame { @camera.frame(@screen) }

// This is 0 in a sealed chamber, and rises to 1 once it has been opened.
pub fn Game.light_in(self, chamber: u8) -> F64 {
  if not @cheese.wander.open_chambers.has(chamber) { return 0.0 }
  @needles.first_where(needle => needle.unseals == chamber)?.light(@seconds) else 1.0
}

pub fn Game.handle(edit self, request: Request) {
  // So changing the view leaves the cheese just as it was.
  claim identical(@cheese, old @cheese) and identical(@breath, old @breath)
  claim request is :click(_) | :tap(_) | :pierce or identical(@errand, old @errand)

  // No press on the distant window calls the needle or calls it off, and nor does one on the way.
  spec presses_window = request is :click(_) | :tap(_) and (old @camera).is_pulled_back()
  claim if presses_window or (old @trip) is :under_way(_) { identical(@errand, old @errand) }

  // Nothing else chooses a place, and nor does a press on the welcome.
  claim @trip is :staying
    or identical(@trip, old @trip)
    or (@trip is :chosen(_, _) and presses_window and @has_begun)
  claim if @camera.is_pulled_back() != (old @camera).is_pulled_back() { @trip is :staying }

  // A pixel lies over another place once the view has changed, so it can't be what steers. Only a
  // finger that's held as the view comes back in may do that.
  claim if request is :zoom(_) | :switch_view { @helm.aim is not :mouse(_) }
  claim if request is :zoom(_) and (old self).target() is not none { @helm.aim is not :finger(_) }

  match request {
    :aim(aim) => @steer(aim)
    :keep_heading(heading) => if @helm.aim != :nowhere { @steer(:heading(heading)) }
    :let_go => if @target() is some(place) { @helm.keep_to(place) } else { @helm.drop_aim() }
    :rest_mouse(pixel) => @helm.rest_mouse(pixel)
    :click(pixel) => @click(pixel)
    :tap(pixel) => @obey(meaning_of_press(self, pixel, is_click: false))
    :pierce => @obey(meaning_of_key(self))
    :switch_view => @change_view(if @camera.is_pulled_back() { 0.0 } else { 1.0 })
    :zoom(factor) => @zoom(factor)
  }
}

// From afar, or on a journey, the mouse only lies where it is.
fn Game.steer(edit self, aim: Aim) {
  match aim {
    :mouse(pixel) if @camera.is_pulled_back() or @trip is :under_way(_) => @helm.rest_mouse(pixel)
    :place(_) if @camera.is_pulled_back() => @helm.drop_aim()
    else => @helm.steer(aim, @breath.at)
  }
}

// After a reload, a click on the distant window may be the first that's heard of the mouse.
fn Game.click(edit self, pixel: Point) {
  if @camera.is_pulled_back() { @helm.rest_mouse(pixel) }
  @obey(meaning_of_press(self, pixel, is_click: true))
}

fn Game.obey(edit self, meaning: Meaning) {
  match meaning {
    :nothing => {}
    :drift_in => @change_view(0.0)
    :go_to(place) => {
      @trip = :chosen(place, @seconds)
      @helm.drop_aim()
    }
    :pierce(end) => @errand.go_and_pierce(end)
    :miss => @cues.note_miss(@cheese.wander, @seconds)
    :false_end(spot) => @cues.flare_near(@cheese.wander, spot, @seconds)
  }
}

// A held finger goes on meaning the place that it was over, until it moves.
fn Game.zoom(edit self, factor: F64) {
  if @helm.aim is :finger(_) and @target() is some(place) { @helm.keep_to(place) }
  @change_view(@camera.distance_for_zoom(factor))
}

// Every request that moves the view comes here.
fn Game.change_view(edit self, distance: F64) {
  was_pulled_back = @camera.is_pulled_back()
  @camera.wanted_distance = distance
  @helm.rest_mouse_if_steering()
  if @camera.is_pulled_back() and @helm.aim is :place(_) { @helm.drop_aim() }

  // Pulling back, or drifting in without waiting for the journey, is a change of mind.
  if @camera.is_pulled_back() != was_pulled_back { @trip = :staying }
}

pub fn Game.dead_end_at_hand(self) -> Size? { dead_end_near(@cheese.wander, @cheese.wander.at) }

// Takes up the errand of a wander that was put away. A damaged save may name any spot at all.
pub fn Game.go_on_to_pierce(edit self, end: Size) {
  claim identical(@cheese, old @cheese)

  wander = @cheese.wander
  if (end == wander.at or not route_to(wander, end).is_empty()) and wander.can_pierce(end) {
    @errand.go_and_pierce(end)
  }
}

spec fn Game.is_at_rest(self) -> Bool {
  @errand is :drifting and @trip is :staying and @breath.next is none
}

spec fn Game.is_left_alone(self) -> Bool {
  @is_at_rest() and (@camera.is_pulled_back() or @helm.aim is :nowhere)
}

spec fn Game.has_stayed(self, before: Game) -> Bool {
  @is_at_rest()
    and identical(@cheese.wander, before.cheese.wander)
    and identical(@breath.at, before.breath.at)
}

// The mold grows in ticks of its own, so that its pace is the same at any frame rate.
pub fn Game.advance(edit self, seconds: F64, after_tick: fn(Mold)) {
  // Nothing is pierced unless that has been asked for.
  claim if (old @errand) is :drifting {
    @errand is :drifting and identical(@cheese.wander.bores, old @cheese.wander.bores)
  }

  // A resting breath that has nowhere to go stays there, while it's looked at or isn't steered.
  claim if (old self).is_left_alone() { @has_stayed(old self) }

  @seconds += seconds
  @has_been_shown = true
  if not @camera.is_pulled_back() { @has_begun = true }
  if @errand is :drifting and @trip is :chosen(place, _) {
    @trip = :under_way(Journey(@cheese.wander, @breath, place))
    @camera.wanted_distance = 0.0
  }

  if @trip is :under_way(_) {
    @go_on(seconds)
  } else {
    @move_breath(seconds)
    @camera.follow(@breath.at, seconds)
  }

  while F64(@cheese.mold.now + 1) * seconds_a_tick <= @seconds {
    invariant if (old self).is_left_alone() { @has_stayed(old self) }

    @cheese.ripen()
    after_tick(@cheese.mold)
    @trail.insert(0, @breath.at)
    @trail.truncate(ticks_of_trail)
  }
}

// The view makes straight for the journey's end, however the breath has to wind.
fn Game.go_on(edit self, seconds: F64) {
  :under_way(journey) = edit @trip else return
  journey.carry(edit @breath, edit @cheese, seconds)
  @camera.follow(journey.end, seconds, slack: 0.0)
  @helm.restart_headway(@breath.at)
  if journey.is_over() { @trip = :staying }
}

fn Game.move_breath(edit self, seconds: F64) {
  claim if (old self).is_left_alone() { @has_stayed(old self) }

  if @errand is :drifting {
    @helm.note_headway(@breath.at)
    target = @target()
    @breath.drift(edit @cheese, seconds, walk => @helm.next_step(walk, try target))
  } else if @errand.carry_out(edit @breath, edit @cheese, seconds, @seconds) is some(called) {
    @needles.push(called)
  }
}

// The breath isn't steered on a journey, or while the whole window is being looked at.
fn Game.target(self) -> Point? {
  if @trip is :under_way(_) or not @camera.is_close() { return none }
  if @helm.aim is :finger(_) and is_rushing_in(@camera) { return none }
  @helm.target(@frame())
}
