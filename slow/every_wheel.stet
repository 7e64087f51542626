// Makes every wheel that the page can show, and opens all of its chambers.
//
//     stet run slow/every_wheel.stet --release
import ../site/src/rules/cheese { travel }
import ../site/src/wheel/paste { cheese_of }
import ../site/src/wheel/wheel { Wheel, wheel_count }

fn main() -> u8 {
  for number in 1..=wheel_count {
    made = Wheel(number)
    var cheese = cheese_of(made) else panic("wheel {number} has a spot outside its chamber")

    // From the start to the start is the whole tour.
    travel(edit cheese, 0)
    if cheese.wander.open_chambers.size != made.chambers.size {
      panic("wheel {number} stays partly sealed")
    }
  }

  Console.print("All {wheel_count} wheels can be opened.")
  0
}
