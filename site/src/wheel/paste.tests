import vectors { vec2 }
import ../rules/cheese { travel }
import ../rules/grid { cell_at }

test "a real wheel sets into a cheese, all of whose chambers can be opened" {
  made = Wheel(each(1, 2))
  var ripe = cheese_of(made) else panic("the paste disagrees with the maze")
  expect ripe.mold.paste.chambers[cell_at(vec2(0.0, 1210.0))] == no_chamber
  for chamber in made.chambers {
    expect ripe.mold.paste.firmness[cell_at(chamber.hollow.at)] < 20
    travel(
      edit ripe,
      made.maze.spots.find_where(spot => spot.at == chamber.hollow.at) else panic("no hollow"),
    )
  }

  expect ripe.wander.open_chambers.size == made.chambers.size
}
