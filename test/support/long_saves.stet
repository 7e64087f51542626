// Prints three saves of wheel 7 after an hour. One has been along every crack many times over, one
// ends among fresh cracks, and one is nearly all journeys.
import ../../site/src/keeping/save { Save }
import ../../site/src/trials/long_walk { marks_of_an_hour, marks_of_journeys }
import ../../site/src/wheel/wheel { Wheel }

fn main() {
  maze = Wheel(7).maze
  for marks in [
    marks_of_an_hour(maze, 37, 60),
    marks_of_an_hour(maze, 37, 3),
    marks_of_journeys(maze, 37, 2),
  ] {
    Console.print(
      Save {
        marks,
        awaits_needle: false,
        open_count: 37,
        chamber_count: 37,
        picture: "",
        saved_at: 0,
      }.text()
    )
  }
}
