// Grows an hour's blue tick by tick, and every few minutes compares it with what a save brings
// back.
//
//     stet run slow/an_hours_wander.stet --release
import parallel
import ../site/src/rules/cheese { Cheese }
import ../site/src/rules/diary { moves_in }
import ../site/src/rules/grid { cell_count }
import ../site/src/rules/retrace { retraced }
import ../site/src/trials/long_walk { marks_of_an_hour, marks_of_journeys }
import ../site/src/wheel/paste { cheese_of }
import ../site/src/wheel/wheel { Wheel, WheelNumber }

const ticks_between_looks = 1777

fn comes_back(cheese: Cheese, fresh: Cheese) -> Bool {
  back = retraced(fresh, moves_in(cheese.diary.marks)) else return false
  for cell in 0..cell_count {
    if back.mold.ripeness(cell) != cheese.mold.ripeness(cell) { return false }
  }

  back.wander == cheese.wander
    and back.mold.air == cheese.mold.air
    and back.mold.vigor == cheese.mold.vigor
}

type Habit = touring | pacing | journeying

fn fault_of(number: WheelNumber, habit: Habit) -> Text? {
  wheel = Wheel(number)
  fresh = cheese_of(wheel) else return "Wheel {number} doesn't set."
  var cheese = copy fresh
  marks = match habit {
    :touring => marks_of_an_hour(wheel.maze, wheel.chambers.size, 60)
    :pacing => marks_of_an_hour(wheel.maze, wheel.chambers.size, 3)
    :journeying => marks_of_journeys(wheel.maze, wheel.chambers.size, 5)
  }

  for move in moves_in(marks) {
    match move {
      :step(to) => cheese.step(to)
      :pierce => cheese.pierce()
      :wait(ticks) => for _ in 0..ticks {
        cheese.ripen()
        if cheese.mold.now % ticks_between_looks == 0 and not comes_back(cheese, fresh) {
          return "Wheel {number} comes back changed at tick {cheese.mold.now}."
        }
      }
    }
  }

  none
}

fn main() -> u8 {
  wheels: List<WheelNumber> = [2, 7, 44, 733]
  faults = parallel
    .filled_by(12, i => fault_of(wheels[i / 3], Habit.all[i % 3]))
    .filter_map(fault => fault)
  for fault in faults { Console.print(fault) }
  Console.print("{12 - faults.size} of 12 wanders came back the same every time.")
  if faults.is_empty() { 0 } else { 1 }
}
