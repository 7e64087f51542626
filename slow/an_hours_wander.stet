// Grows an hour's blue tick by tick, and every few minutes compares it with what a save brings
// back.
//
//     stet run slow/an_hours_wander.stet --release
import parallel
import ../site/src/rules/cheese { Cheese }
import ../site/src/rules/diary { moves_in }
import ../site/src/rules/grid { cell_count }
import ../site/src/rules/retrace { retraced }
import ../site/src/trials/long_walk { marks_of_an_hour }
import ../site/src/wheel/paste { cheese_of }
import ../site/src/wheel/wheel { Wheel, WheelNumber }

const ticks_between_looks = 1777

fn comes_back(cheese: Cheese, fresh: Cheese) -> Bool {
  back = retraced(fresh, moves_in(cheese.diary.marks)) else return false
  for cell in 0..cell_count {
    if back.mold.ripeness(cell) != cheese.mold.ripeness(cell) { return false }
  }

  back.wander == cheese.wander
    and back.mold.air == cheese.mold.air
    and back.mold.vigor == cheese.mold.vigor
}

fn fault_of(number: WheelNumber, minutes_of_touring: Int) -> Text? {
  wheel = Wheel(number)
  fresh = cheese_of(wheel) else return "Wheel {number} doesn't set."
  var cheese = copy fresh
  for move in moves_in(marks_of_an_hour(wheel.maze, wheel.chambers.size, minutes_of_touring)) {
    match move {
      :step(to) => cheese.step(to)
      :pierce => cheese.pierce()
      :wait(ticks) => for _ in 0..ticks {
        cheese.ripen()
        if cheese.mold.now % ticks_between_looks == 0 and not comes_back(cheese, fresh) {
          return "Wheel {number} comes back changed at tick {cheese.mold.now}."
        }
      }
    }
  }

  none
}

fn main() -> u8 {
  wheels: List<WheelNumber> = [2, 7, 44, 733]
  faults =
    parallel.filled_by(8, i => fault_of(wheels[i / 2], [60, 3][i % 2])).filter_map(fault => fault)
  for fault in faults { Console.print(fault) }
  Console.print("{8 - faults.size} of 8 wanders came back the same every time.")
  if faults.is_empty() { 0 } else { 1 }
}
