// The one cheese that every view shows. It ties the air that the mold gets to the breath's walk.
import ../wheel/shapes { points_along }
import ./diary { Diary, walk_in }
import ./grid { Cell, cell_at }
import ./maze { Maze, Spot }
import ./mold { Mold, Paste, has_not_faded }
import ./wander { Wander, has_only_gone_on }

// The air that a breath leaves at a spot in passing, and adds at each tick that it stays.
const passing_air = 1000
const lingering_air = 30

// The most that lingering comes to.
const most_air_in_crack = 1400
const most_air_in_hollow = 3000

// A bore has no spots between its ends, so a breath leaves air at this spacing along it.
const air_spacing = 8.0

pub type Cheese { pub readonly wander: Wander, pub readonly mold: Mold, pub readonly diary: Diary }
  claim is_set_in(@wander.maze, @mold.paste)
  // There's air only where the breath has been.
  claim every cell, _ in @mold.air { is_on_walk(cell, @wander) }
  claim every cell, _ in @mold.air { @wander.open_chambers.has(@mold.paste.chambers[cell]) }
  // And there's some at every spot where it has been.
  claim every spot in @wander.visited { @mold.air_at(cell_at(@wander.maze.spots[spot].at)) > 0 }
  // The diary has every step and every piercing, and no others.
  claim every spot: Size {
    @wander.visited.has(spot) == (spot == 0 or walk_in(@diary.marks).has(spot))
  }
  claim @wander.bores.size == walk_in(@diary.marks).count_of(-1)
  claim every method { has_only_aged(old self, self) }

spec fn is_on_walk(cell: Cell, wander: Wander) -> Bool {
  spots = wander.maze.spots
  any spot in wander.visited { cell_at(spots[spot].at) == cell }
    or any step in wander.crossings { cells_between(spots[step.0], spots[step.1]).has(cell) }
}

fn cells_between(from: Spot, to: Spot) -> List<Cell> {
  points_along(from.at, to.at, air_spacing).map(cell_at)
}

// It's the same cheese, and it has lost none of its blue, its walk or its piercings.
pub spec fn has_only_aged(before: Cheese, after: Cheese) -> Bool {
  after.mold.paste == before.mold.paste
    and has_not_faded(before.mold, after.mold)
    and has_only_gone_on(before.wander, after.wander)
}

// Whether the maze and the paste agree on which chamber each spot is in.
fn is_set_in(maze: Maze, paste: Paste) -> Bool {
  maze.spots.all(spot => paste.chambers[cell_at(spot.at)] == spot.chamber)
}

pub fn Cheese.checked(take maze: Maze, take paste: Paste) -> Cheese? {
  claim (result is not none) == is_set_in(maze, paste)
  claim if result is some(cheese) {
    identical(cheese.wander.maze, old maze) and cheese.diary.marks.is_empty()
  }

  if not is_set_in(maze, paste) { return none }
  wander = Wander(maze)
  var mold = Mold(paste)
  mold.give_air(cell_at(wander.spot().at), passing_air)
  Cheese { wander, mold, diary: Diary() }
}

pub fn Cheese.step(edit self, to: Size) -> ignorable Bool {
  claim result == old @wander.can_pass(@wander.at, to)
  claim if result {
    @wander.at == to and @mold.air.has(cell_at(@wander.spot().at))
  } else {
    identical(self, old self)
  }

  // It visits no spot on the way, and opens nothing.
  claim every spot in @wander.visited { spot == to or (old @wander.visited).has(spot) }
  claim identical(@wander.open_chambers, old @wander.open_chambers)
  claim identical(@wander.bores, old @wander.bores)

  claim if result { walk_in(@diary.marks) == walk_in(old @diary.marks) + [to] }

  from = @wander.at
  if not @wander.step(to) { return false }
  @diary.note_step(to)
  (start, end) = (@wander.maze.spots[from], @wander.spot())
  prove every cell, _ in @mold.air { is_on_walk(cell, @wander) }
  @mold.give_air(cell_at(end.at), passing_air)
  if start.chamber == end.chamber { return true }

  prove @wander.crossings.has((from, to))
  for cell in cells_between(start, end) {
    invariant every aired, _ in @mold.air { is_on_walk(aired, @wander) }

    prove is_on_walk(cell, @wander)
    chamber = @mold.paste.chambers[cell]
    if chamber == start.chamber or chamber == end.chamber { @mold.give_air(cell, passing_air) }
  }

  true
}

pub fn Cheese.pierce(edit self) -> ignorable Bool {
  claim result == old @wander.can_pierce(@wander.at)
  claim if not result { identical(self, old self) }
  claim if @wander.spot().beyond is some(beyond) { @wander.can_pass(@wander.at, beyond) }
  claim identical(@mold, old @mold)
  claim if result { walk_in(@diary.marks) == walk_in(old @diary.marks) + [-1] }
  claim @wander.at == old @wander.at and identical(@wander.visited, old @wander.visited)

  if not @wander.pierce() { return false }
  @diary.note_piercing()
  true
}

// Lets one tick pass, with the breath where it is.
pub fn Cheese.ripen(edit self) {
  claim identical(@wander, old @wander) and @mold.now == old @mold.now + 1
  claim every spot in @wander.visited { @mold.is_blue(cell_at(@wander.maze.spots[spot].at)) }

  @linger()
  @mold.grow()
}

// The same, but only these cells take up their air. This and `settle` are for retrace.stet.
pub fn Cheese.ripen_from(edit self, sources: [Cell]) {
  claim identical(@wander, old @wander) and @mold.now == old @mold.now + 1
  claim walk_in(@diary.marks) == walk_in(old @diary.marks)

  @linger()
  @mold.grow_from(sources)
}

pub fn Cheese.settle(edit self, sources: [Cell]) {
  claim identical(@wander, old @wander) and identical(@diary, old @diary)

  @mold.settle(sources)
}

fn Cheese.linger(edit self) {
  cell = cell_at(@wander.spot().at)
  most = if @wander.spot().is_in_hollow { most_air_in_hollow } else { most_air_in_crack }
  @mold.give_air(cell, u16(min(Int(@mold.air_at(cell)) + lingering_air, most)))
  @diary.note_tick()
}

// `Mold.thread` claims that the thread is all blue, and has no gap.
pub proof fn blue_leads_back_to_the_walk(cheese: Cheese, cell: Cell) {
  require cheese.mold.is_blue(cell)

  claim cheese.mold.thread(cell).last() is some(source) and is_on_walk(source, cheese.wander)
}

pub proof fn sealed_chambers_have_no_blue(cheese: Cheese, cell: Cell) {
  require cheese.mold.is_blue(cell)

  claim cheese.wander.open_chambers.has(cheese.mold.paste.chambers[cell])

  blue_leads_back_to_the_walk(cheese, cell)
}

// The page never calls this. It's the proof that enough piercing gets a breath from wherever it is
// to any spot at all, by the same two moves that the game makes.
pub fn travel(edit cheese: Cheese, goal: Size) {
  require goal < cheese.wander.maze.spots.size
  claim identical(cheese.wander.maze, old cheese.wander.maze) and cheese.wander.at == goal
  claim cheese.wander.open_chambers.has(cheese.wander.maze.spots[goal].chamber)
  claim terminates
  claim never panics

  here = place_in_tour(cheese.wander.maze, cheese.wander.at)
  follow_tour(edit cheese, here, cheese.wander.maze.tour.size - 1)
  follow_tour(edit cheese, 0, place_in_tour(cheese.wander.maze, goal))
}

fn place_in_tour(maze: Maze, spot: Size) -> Size {
  maze.tour.find(spot) else panic("the tour visits every spot")
}

fn follow_tour(edit cheese: Cheese, from: Size, to: Size) {
  proved require from <= to < cheese.wander.maze.tour.size
  proved require cheese.wander.at == cheese.wander.maze.tour[from]
  claim identical(cheese.wander.maze, old cheese.wander.maze)
  claim cheese.wander.at == cheese.wander.maze.tour[to]

  for place in from..to {
    invariant identical(cheese.wander.maze, old cheese.wander.maze)
    invariant cheese.wander.at == cheese.wander.maze.tour[place]

    next = cheese.wander.maze.tour[place + 1]
    if not cheese.wander.can_pass(cheese.wander.at, next) { cheese.pierce() }
    cheese.step(next)
  }
}
