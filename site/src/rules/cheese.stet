// The one cheese that every view shows. It ties the air that the mold gets to the breath's walk.
import ./grid { Cell, cell_at }
import ./maze { Maze }
import ./mold { Mold, Paste, has_not_faded }
import ./wander { Wander, has_only_gone_on }

// The air that a breath leaves at a spot in passing, and adds at each tick that it stays.
const passing_air = 1000
const lingering_air = 30

// The most that lingering comes to.
const most_air_in_crack = 1400
const most_air_in_hollow = 3000

pub type Cheese { pub readonly wander: Wander, pub readonly mold: Mold }
  claim is_set_in(@wander.maze, @mold.paste)
  // There's air only where the breath has been.
  claim every cell, _ in @mold.air {
    any spot in @wander.visited { cell_at(@wander.maze.spots[spot].at) == cell }
  }
  claim every method { has_only_aged(old self, self) }

// It's the same cheese, and it has lost none of its blue, its walk or its piercings.
pub spec fn has_only_aged(before: Cheese, after: Cheese) -> Bool {
  after.mold.paste == before.mold.paste
    and has_not_faded(before.mold, after.mold)
    and has_only_gone_on(before.wander, after.wander)
}

// Whether the maze and the paste agree on which chamber each spot is in.
fn is_set_in(maze: Maze, paste: Paste) -> Bool {
  maze.spots.all(spot => paste.chambers[cell_at(spot.at)] == spot.chamber)
}

pub fn Cheese.checked(take maze: Maze, take paste: Paste) -> Cheese? {
  if not is_set_in(maze, paste) { return none }
  Cheese { wander: Wander(maze), mold: Mold(paste) }
}

pub fn Cheese.step(edit self, to: Size) -> ignorable Bool {
  claim if result {
    @wander.at == to and @mold.air.has(cell_at(@wander.spot().at))
  }

  if not @wander.step(to) { return false }
  @mold.give_air(cell_at(@wander.spot().at), passing_air)
  true
}

pub fn Cheese.pierce(edit self) -> ignorable Bool {
  claim identical(@mold, old @mold)

  @wander.pierce()
}

// Lets one tick pass, with the breath where it is.
pub fn Cheese.ripen(edit self) {
  cell = cell_at(@wander.spot().at)
  most = if @wander.spot().is_in_hollow { most_air_in_hollow } else { most_air_in_crack }
  so_far = Int(@mold.air.get(cell) else passing_air)
  @mold.give_air(cell, u16(min(so_far + lingering_air, most)))
  @mold.grow()
}

// `Mold.thread` claims that the thread is all blue, and has no gap.
pub proof fn blue_leads_back_to_the_walk(cheese: Cheese, cell: Cell) {
  require cheese.mold.is_blue(cell)

  claim any spot in cheese.wander.visited {
    cheese.mold.thread(cell).last() == cell_at(cheese.wander.maze.spots[spot].at)
  }
}

pub proof fn sealed_chambers_have_no_blue(cheese: Cheese, cell: Cell) {
  require cheese.mold.is_blue(cell)

  claim cheese.wander.open_chambers.has(cheese.mold.paste.chambers[cell])

  blue_leads_back_to_the_walk(cheese, cell)
}
