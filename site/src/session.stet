// What passes between the page and the game. The game itself belongs to the stage's frame loop. In
// a var its millions of cells would be copied at every tick, in case a panic had to be undone.
import router
import ./play/game { Request }
import ./play/status { Status }
import ./wheel/wheel { WheelNumber, wheel_count }

pub var wheel_number = first_number()
pub var latest = Status {}
var requests: List<Request> = []
var wants_picture = false

fn first_number() -> WheelNumber {
  WheelNumber.of(router.query("wheel")?.to_int() else 0) else (1 + Random.below(wheel_count))
}

pub fn ask(take request: Request) { @requests.push(request) }

pub fn take_requests() -> List<Request> { replace(edit @requests, []) }

pub fn report(status: Status) {
  if status != @latest { @latest = status }
}

pub fn ask_for_picture() { @wants_picture = true }

pub fn take_wish_for_picture() -> Bool { replace(edit @wants_picture, false) }

// Picks any wheel but this one.
pub fn change_wheel() {
  @wheel_number = 1 + (@wheel_number + Random.below(wheel_count - 1)) % wheel_count
  @latest = Status {}
  @requests = []
  router.replace("?wheel={@wheel_number}")
}

// A wander isn't saved, so a reload would lose it.
task guard_the_wander {
  run while @latest.has_wander_to_lose

  await router.ask_before_leaving("Leave this cheese? Its blue will be lost.")
}
