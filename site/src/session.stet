// What passes between the page and the game. The game itself belongs to the stage's frame loop. In
// a var its millions of cells would be copied at every tick, in case a panic had to be undone.
import router
import widgets/dialog
import ./keeper
import ./keeping/shelf { Niche, wheels_other_than }
import ./keeping/store
import ./play/game { Request }
import ./play/status { Status }
import ./wheel/wheel { WheelNumber }

pub var wheel_number = first_number()

// This counts the times that a wheel has been opened, since it may be the same one again.
pub var opening = 0
pub var skips_welcome = false
pub var latest = Status {}
var requests: List<Request> = []
var wants_picture = false

fn first_number() -> WheelNumber {
  if WheelNumber.of(router.query("wheel")?.to_int() else 0) is some(named) { return named }
  store.niches().first_where(Niche.is_sound)?.wheel else random_wheel(store.wheels())
}

// The cellar never holds so many that no wheel is left, unless it has been filled by hand.
fn random_wheel(taken: [WheelNumber]) -> WheelNumber {
  others = wheels_other_than(taken)
  if others.is_empty() { 1 } else { others[Random.below(others.size)] }
}

pub fn new_wheel() -> WheelNumber { random_wheel(store.wheels() + [@wheel_number]) }

pub fn ask(take request: Request) { @requests.push(request) }

pub fn take_requests() -> List<Request> { replace(edit @requests, []) }

pub fn report(status: Status) {
  if status != @latest { @latest = status }
}

pub fn ask_for_picture() { @wants_picture = true }

pub fn take_wish_for_picture() -> Bool { replace(edit @wants_picture, false) }

pub action go_to(wheel: WheelNumber) {
  skip if running

  await keeper.save_with_new_picture()
  detail = "It isn't being kept, so what hasn't been saved will be lost."
  if keeper.save_before_leaving()
      or await dialog.confirm(
        "Leave this wander?",
        detail: detail,
        accept: "Leave it",
        decline: "Stay in this one",
      ) {
    change_wheel(wheel)
  }
}

pub fn change_wheel(wheel: WheelNumber) {
  keeper.let_go()
  @skips_welcome = wheel == @wheel_number and @latest.hint != :welcome
  @opening += 1
  @wheel_number = wheel
  @latest = Status {}
  @requests = []
}

// The address always names the wheel, so that a reload comes back to it whatever other tabs save.
task name_the_wheel {
  restart on @wheel_number

  router.replace("?wheel={@wheel_number}")
}

task catch_up {
  run while keeper.standing == :behind

  go_to(@wheel_number)
}
