import vectors { vec2 }
import ../rules/grid { cell_at }
import ../rules/wander { travel }

test "a real wheel sets into a cheese, all of whose chambers can be opened" {
  made = Wheel(each(1, 2))
  ripe = cheese_of(made) else panic("the paste disagrees with the maze")
  expect ripe.mold.paste.chambers[cell_at(vec2(0.0, 1210.0))] == no_chamber
  var walk = copy ripe.wander
  for chamber in made.chambers {
    expect ripe.mold.paste.firmness[cell_at(chamber.hollow.at)] < 20
    travel(
      edit walk,
      made.maze.spots.find_where(spot => spot.at == chamber.hollow.at) else panic("no hollow"),
    )
  }

  expect walk.open_chambers.size == made.chambers.size
}
