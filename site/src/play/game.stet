// Everything that moves, and what a person can ask of it. Nothing here knows about the page.
import ../rules/cheese { Cheese, has_only_aged }
import ../rules/diary { moves_in, walk_in }
import ../rules/grid { Point }
import ../rules/mold { Mold, ticks_a_second }
import ../rules/retrace { retraced }
import ../wheel/paste { cheese_of }
import ../wheel/shapes { distance }
import ../wheel/tracery { glass_radius }
import ../wheel/wheel { Wheel, WheelNumber }
import ./breath { Breath }
import ./camera { Camera, Frame }
import ./cues { Cues }
import ./errand { Errand }
import ./helm { Aim, Helm }
import ./journey { Journey }
import ./needle { Needle, needles_of }
import ./steering { dead_end_near, dead_end_reach, route_to, route_toward }

const seconds_a_tick: F64 = 1.0 / F64(ticks_a_second)
const ticks_of_trail = 18

// Cracks that meet this near the middle of a wall look as if they end there.
const wall_side = 45.0

// Two presses that are closer together than this are a double click.
const seconds_of_double_click = 1.0

pub type Request =
  | aim(Aim)
  // The heading of the keys that are still down, when one repeats or is let go.
  | keep_heading(Point)
  | let_go
  // The mouse is lying here, and isn't pointing at anything.
  | rest_mouse(Point)
  | click(Point)
  | tap(Point)
  | pierce
  | switch_view
  | zoom(factor: F64)

// A place that has been pressed on the distant window.
data Destination { place: Point, chosen_at: F64 }

pub type Game {
  pub readonly wheel: Wheel,
  pub readonly cheese: Cheese,
  pub readonly breath: Breath,
  // Where the breath was at each of the last few ticks, newest first.
  pub readonly trail: List<Point> = [],
  pub readonly errand: Errand = :drifting,
  // A destination waits here until any piercing is done, and then becomes a journey.
  destination: Destination? = none,
  pub readonly journey: Journey? = none,
  pub readonly needles: List<Needle> = [],
  pub readonly seconds: F64 = 0.0,
  pub readonly has_begun: Bool = false,
  // A press from before the first frame wasn't aimed at anything in the window.
  has_been_shown: Bool = false,
  pub readonly cues: Cues = Cues {},
  pub readonly camera: Camera = Camera {},
  helm: Helm = Helm(),
  pub screen: Point,
}
  claim identical(@cheese.wander.maze, @wheel.maze)
  // No request and no frame fades the blue, or swaps the cheese or its wheel for another.
  claim every method {
    has_only_aged(old @cheese, @cheese) and identical(@wheel, old @wheel)
  }

pub fn Game.new(number: WheelNumber, screen: Point, has_begun: Bool = false) -> Game {
  claim result.errand is :drifting

  wheel = Wheel(number)
  cheese = fresh_cheese(wheel)
  Game { breath: Breath { at: cheese.wander.spot().at }, wheel, cheese, has_begun, screen }
}

// Goes on from a diary's marks, pulled back. It's none if the wheel doesn't allow their walk.
pub fn Game.resumed(number: WheelNumber, marks: [u8], screen: Point) -> Game? {
  claim if result is some(game) { game.errand is :drifting and game.camera.is_pulled_back() }
  claim if result is some(game) { walk_in(game.cheese.diary.marks) == walk_in(marks) }

  wheel = Wheel(number)
  cheese = try retraced(fresh_cheese(wheel), moves_in(marks))
  at = cheese.wander.spot().at
  Game {
    breath: Breath { at },
    needles: needles_of(cheese.wander),
    seconds: F64(cheese.mold.now) * seconds_a_tick,
    has_begun: true,
    camera: Camera { focus: at },
    wheel,
    cheese,
    screen,
  }
}

fn fresh_cheese(wheel: Wheel) -> Cheese {
  cheese_of(wheel) else panic("wheel {wheel.number} has a spot outside its chamber")
}

pub fn Game.has_stepped(self) -> Bool { @cheese.wander.visited.size > 1 }

pub fn Game.frame(self) -> Frame { @camera.frame(@screen) }

// This is 0 in a sealed chamber, and rises to 1 once it has been opened.
pub fn Game.light_in(self, chamber: u8) -> F64 {
  if not @cheese.wander.open_chambers.has(chamber) { return 0.0 }
  @needles.first_where(needle => needle.unseals == chamber)?.light(@seconds) else 1.0
}

pub fn Game.handle(edit self, request: Request) {
  // So changing the view leaves the cheese just as it was.
  claim identical(@cheese, old @cheese) and identical(@breath, old @breath)
  claim request is :click(_) | :tap(_) | :pierce or identical(@errand, old @errand)

  // No press on the distant window calls the needle or calls it off, and nor does one on the way.
  spec presses_window = request is :click(_) | :tap(_) and (old @camera).is_pulled_back()
  claim if presses_window or (old @journey) is not none { identical(@errand, old @errand) }

  // Nothing else chooses a place, and nor does a press on the welcome.
  claim @journey is none or identical(@journey, old @journey)
  claim @destination is none
    or identical(@destination, old @destination)
    or (presses_window and @has_begun)

  // Drifting in by another means leaves nothing behind that would move the breath, unless it's
  // held.
  claim if @camera.is_pulled_back() { @helm.aim is not (:mouse(_) | :place(_)) }
  claim if @camera.is_pulled_back() != (old @camera).is_pulled_back() {
    @destination is none and @journey is none
  }

  // A pixel lies over another place once the view has changed, so it can't be what steers. Only a
  // finger that's held as the view comes back in may do that.
  claim if request is :zoom(_) | :switch_view { @helm.aim is not :mouse(_) }
  claim if request is :zoom(_) and (old self).target() is not none { @helm.aim is not :finger(_) }

  was_pulled_back = @camera.is_pulled_back()
  if was_pulled_back and request is :click(pixel) { @helm.rest_mouse(pixel) }
  match request {
    :aim(aim) => @steer(aim)
    :keep_heading(heading) => if @helm.aim != :nowhere { @steer(:heading(heading)) }
    :let_go => if @target() is some(place) { @helm.keep_to(place) } else { @helm.drop_aim() }
    :rest_mouse(pixel) => @helm.rest_mouse(pixel)
    :click(_) | :tap(_) | :pierce if @journey is not none => {}
    :click(pixel) | :tap(pixel) if was_pulled_back => @press_window(@frame().to_wheel(pixel))
    // This is most likely the second half of a double click.
    :click(_) | :tap(_) if @camera.is_rushing_in() => {}
    :click(_) if @dead_end_at_hand() is not none => @pierce_here()
    :click(pixel) | :tap(pixel) => @pierce_toward(@frame().to_wheel(pixel))
    :pierce => @pierce_here()
    :switch_view => {
      @helm.rest_mouse_if_steering()
      @camera.wanted_distance = if was_pulled_back { 0.0 } else { 1.0 }
    }
    :zoom(factor) => {
      @helm.rest_mouse_if_steering()

      // A held finger goes on meaning the place that it was over, until it moves.
      if @helm.aim is :finger(_) and @target() is some(place) { @helm.keep_to(place) }
      @camera.zoom(factor)
    }
  }

  // Pulling back, or drifting in by another means, is a change of mind.
  if @camera.is_pulled_back() != was_pulled_back { (@destination, @journey) = (none, none) }

  // A place that nobody is holding would draw the breath away as the view came back in.
  if @camera.is_pulled_back() { @helm.rest_mouse_if_steering() }
  if @camera.is_pulled_back() and @helm.aim is :place(_) { @helm.drop_aim() }
}

fn Game.press_window(edit self, place: Point) {
  if @destination is some(first) and @seconds < first.chosen_at + seconds_of_double_click { return }
  if @has_begun and @has_been_shown and place.length() < glass_radius {
    @destination = Destination { place, chosen_at: @seconds }
    @helm.drop_aim()
  } else {
    @camera.wanted_distance = 0.0
  }
}

// While the whole window is being looked at, or on a journey, the mouse points at nothing.
fn Game.steer(edit self, aim: Aim) {
  match aim {
    :mouse(pixel) if @camera.is_pulled_back() or @journey is not none => @helm.rest_mouse(pixel)
    else => @helm.steer(aim, @breath.at)
  }
}

pub fn Game.dead_end_at_hand(self) -> Size? { dead_end_near(@cheese.wander, @cheese.wander.at) }

fn Game.pierce_here(edit self) {
  if @dead_end_at_hand() is some(end) {
    @errand.go_and_pierce(end)
  } else {
    @cues.note_miss(@cheese.wander, @seconds)
  }
}

// Pierces the dead end that the breath is at, or the one that was pressed. A press that draws the
// breath away from a dead end doesn't, since that's how a finger says where to go.
fn Game.pierce_toward(edit self, place: Point) {
  wander = @cheese.wander
  goal = route_toward(wander, place).last() else wander.at
  if dead_end_near(wander, goal) is some(end)
      and (@dead_end_at_hand() == end
        or distance(place, wander.place_of(end)) < 2.0 * dead_end_reach) {
    @errand.go_and_pierce(end)
  } else if goal == wander.at {
    @cues.note_miss(@cheese.wander, @seconds)
  } else if @is_by_wall(goal) and distance(place, wander.place_of(goal)) < 2.0 * dead_end_reach {
    @cues.flare_near(wander, goal, @seconds)
  }
}

fn Game.is_by_wall(self, number: Size) -> Bool {
  spot = @wheel.maze.spots[number]
  @wheel.chambers[spot.chamber].depth_of(spot.at) < wall_side
}

// Takes up the errand of a wander that was put away. A damaged save may name any spot at all.
pub fn Game.go_on_to_pierce(edit self, end: Size) {
  claim identical(@cheese, old @cheese)

  wander = @cheese.wander
  if (end == wander.at or not route_to(wander, end).is_empty()) and wander.can_pierce(end) {
    @errand.go_and_pierce(end)
  }
}

spec fn Game.is_at_rest(self) -> Bool {
  @errand is :drifting and @destination is none and @journey is none and @breath.next is none
}

spec fn Game.is_left_alone(self) -> Bool {
  @is_at_rest() and (@camera.is_pulled_back() or @helm.aim is :nowhere)
}

spec fn Game.has_stayed(self, before: Game) -> Bool {
  @is_at_rest()
    and identical(@cheese.wander, before.cheese.wander)
    and identical(@breath.at, before.breath.at)
}

// The mold grows in ticks of its own, so that its pace is the same at any frame rate.
pub fn Game.advance(edit self, seconds: F64, after_tick: fn(Mold)) {
  // Nothing is pierced unless that has been asked for.
  claim if (old @errand) is :drifting {
    @errand is :drifting and identical(@cheese.wander.bores, old @cheese.wander.bores)
  }

  // A resting breath that has nowhere to go stays there, while it's looked at or isn't steered.
  claim if (old self).is_left_alone() { @has_stayed(old self) }

  @seconds += seconds
  @has_been_shown = true
  if not @camera.is_pulled_back() { @has_begun = true }
  if @errand is :drifting and @destination.take() is some(chosen) {
    @journey = Journey(@cheese.wander, @breath, chosen.place)
    @camera.wanted_distance = 0.0
  }

  if @journey.take() is some(journey) {
    @go_on(journey, seconds)
  } else {
    @move_breath(seconds)
    @camera.follow(@breath.at, seconds)
  }

  while F64(@cheese.mold.now + 1) * seconds_a_tick <= @seconds {
    invariant if (old self).is_left_alone() { @has_stayed(old self) }

    @cheese.ripen()
    after_tick(@cheese.mold)
    @trail.insert(0, @breath.at)
    @trail.truncate(ticks_of_trail)
  }
}

// The view makes straight for the journey's end, however the breath has to wind.
fn Game.go_on(edit self, take journey: Journey, seconds: F64) {
  journey.carry(edit @breath, edit @cheese, seconds)
  @camera.follow(journey.end, seconds, slack: 0.0)
  @helm.restart_headway(@breath.at)
  if not journey.is_over() { @journey = journey }
}

fn Game.move_breath(edit self, seconds: F64) {
  claim if (old self).is_left_alone() { @has_stayed(old self) }

  if @errand is :drifting {
    @helm.note_headway(@breath.at)
    target = @target()
    @breath.drift(edit @cheese, seconds, walk => @helm.next_step(walk, try target))
  } else if @errand.carry_out(edit @breath, edit @cheese, seconds, @seconds) is some(called) {
    @needles.push(called)
  }
}

// The breath isn't steered on a journey, or while the whole window is being looked at.
fn Game.target(self) -> Point? {
  if @journey is not none or not @camera.is_close() { return none }

  // This is most likely the second half of a double tap.
  if @helm.aim is :finger(_) and @camera.is_rushing_in() { return none }
  @helm.target(@frame())
}
