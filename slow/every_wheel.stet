// Makes every wheel that the page can show, looks at its bores, and plays it until all of its
// chambers are open. A mouse and a finger take turns.
//
//     stet run slow/every_wheel.stet --release
import parallel
import ../site/src/trials/player { Hand, Player }
import ../site/src/trials/trespass { has_bore_on_third_glass }
import ../site/src/wheel/wheel { WheelNumber, wheel_count }

fn fault_of(number: WheelNumber) -> Text? {
  var someone = Player(number, Hand.all[number % 2])
  if has_bore_on_third_glass(someone.game.wheel) { return "Wheel {number} has a stray bore." }
  if not someone.open_every_chamber() { return "Wheel {number} stays partly sealed." }
  none
}

fn main() -> u8 {
  faults = parallel.filled_by(wheel_count, i => fault_of(i + 1)).filter_map(fault => fault)
  for fault in faults { Console.print(fault) }
  Console.print("{wheel_count - faults.size} of {wheel_count} wheels are sound.")
  if faults.is_empty() { 0 } else { 1 }
}
