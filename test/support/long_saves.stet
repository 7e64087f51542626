// Prints two saves of wheel 7 after an hour. One has been along every crack many times over, and
// the other ends among fresh ones.
import ../../site/src/keeping/save { Save }
import ../../site/src/trials/long_walk { marks_of_an_hour }
import ../../site/src/wheel/wheel { Wheel }

fn main() {
  for minutes in [60, 3] {
    marks = marks_of_an_hour(Wheel(7).maze, 37, minutes)
    Console.print(
      Save {
        marks,
        awaits_needle: false,
        open_count: 37,
        chamber_count: 37,
        picture: "",
        saved_at: 0,
      }.text()
    )
  }
}
