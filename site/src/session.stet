// What passes between the page and the game. The game itself belongs to the stage's frame loop. In
// a var its millions of cells would be copied at every tick, in case a panic had to be undone.
import router
import ./play/game { Request }
import ./play/status { Status }
import ./wheel/wheel { WheelNumber, wheel_count }

pub var wheel_number = first_number()
pub var latest = Status {}
var requests: List<Request> = []

fn first_number() -> WheelNumber {
  WheelNumber.of(router.query("wheel")?.to_int() else 0) else (1 + Random.below(wheel_count))
}

pub fn ask(take request: Request) { @requests.push(request) }

pub fn take_requests() -> List<Request> { replace(edit @requests, []) }

pub fn report(status: Status) {
  if status != @latest { @latest = status }
}
