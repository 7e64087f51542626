import ./shapes { is_inside }
import ./wheel { Wheel }

test "no spot in a crack is under glass" {
  made = Wheel(each(1, 2, 3))
  for number, chamber in made.chambers {
    spots = made.maze.spots.filter(spot => spot.chamber == number and not spot.is_in_hollow)
    for curd in 0..chamber.curds.size {
      pane = outline_of_pane(chamber, curd, made.open_seams[number])
      expect not spots.any(spot => is_inside(pane, spot.at))
    }
  }
}
