// Where the breath is, where it has been, and what it has opened. There are only two moves: a step
// and a piercing.
import ./grid { Point }
import ./maze { Maze, Spot }

pub type Wander {
  pub readonly maze: Maze,
  pub readonly at: Size,
  pub readonly visited: Set<Size>,
  // Each dead end that has been pierced and the spot beyond it, oldest first.
  pub readonly bores: Map<Size, Size>,
  // Each step that the breath has taken through a bore, from one spot to the other.
  pub readonly crossings: Set<(Size, Size)> = Set(),
  pub readonly open_chambers: Set<u8>,
}
  claim @visited.has(@at)
  // The breath has never been in a sealed chamber.
  claim every spot in @visited {
    spot < @maze.spots.size and @open_chambers.has(@maze.spots[spot].chamber)
  }
  claim every end, beyond in @bores {
    @visited.has(end)
      and @maze.spots[end].beyond == beyond
      and beyond < @maze.spots.size
      and @open_chambers.has(@maze.spots[beyond].chamber)
  }
  claim every step in @crossings { @visited.has(step.0) and @visited.has(step.1) }
  claim every step in @crossings { @bores.get(step.0) == step.1 or @bores.get(step.1) == step.0 }
  // Every chamber but the first stays sealed until there's a bore into it.
  claim every chamber in @open_chambers {
    chamber == @maze.spots[0].chamber
      or any _, beyond in @bores { @maze.spots[beyond].chamber == chamber }
  }
  claim every method { has_only_gone_on(old self, self) }

// It's in the same maze, no spot has been forgotten, and no bore or chamber has closed.
pub spec fn has_only_gone_on(before: Wander, after: Wander) -> Bool {
  identical(after.maze, before.maze)
    and every spot in before.visited { after.visited.has(spot) }
    and every end, beyond in before.bores { after.bores.get(end) == beyond }
    and every chamber in before.open_chambers { after.open_chambers.has(chamber) }
}

pub fn Wander.new(take maze: Maze) -> Wander {
  claim identical(result.maze, old maze)
  claim every chamber in result.open_chambers { chamber == result.maze.spots[0].chamber }

  open_chambers = Set.of([maze.spots[0].chamber])
  Wander { maze, at: 0, visited: Set.of([Size(0)]), bores: Map(), open_chambers }
}

pub fn Wander.spot(self) -> read Spot { @maze.spots[@at] }

pub fn Wander.place_of(self, spot: Size) -> Point { @maze.spots[spot].at }

// Whether a crack or a bore joins two spots. A bore can be passed either way.
pub fn Wander.can_pass(self, from: Size, to: Size) -> Bool {
  @maze.spots[from].cracks.has(to) or @bores.get(from) == to or @bores.get(to) == from
}

pub fn Wander.exits(self, from: Size) -> List<Size> {
  claim every to: Size { result.has(to) == @can_pass(from, to) }

  var exits = @maze.spots[from].cracks
  for end, beyond in @bores {
    invariant every to: Size {
      exits.has(to)
        == (@maze.spots[from].cracks.has(to)
          or (@bores.get(from) == to and not _rest.has(from))
          or (@bores.get(to) == from and not _rest.has(to)))
    }

    if end == from { exits.push(beyond) }
    if beyond == from { exits.push(end) }
  }

  exits
}

// A dead end can be pierced until there's a bore, from either side, to the spot beyond it.
pub fn Wander.can_pierce(self, spot: Size) -> Bool {
  claim if result { @maze.spots[spot].is_dead_end() }

  @maze.spots[spot].beyond is some(beyond) and not @can_pass(spot, beyond)
}

pub fn Wander.is_sealed_beyond(self, spot: Size) -> Bool {
  claim if result { @can_pierce(spot) }

  @maze.spots[spot].beyond is some(beyond) and not @open_chambers.has(@maze.spots[beyond].chamber)
}

pub fn Wander.step(edit self, to: Size) -> ignorable Bool {
  claim result == old @can_pass(@at, to)
  claim @at == if result { to } else { old @at }
  claim every spot: Size {
    @visited.has(spot) == (spot == @at or (old @visited).has(spot))
  }

  claim every step in @crossings {
    (old @crossings).has(step) or (result and step == (old @at, to))
  }

  claim identical(@maze, old @maze) and identical(@bores, old @bores)
  claim identical(@open_chambers, old @open_chambers)

  if not @can_pass(@at, to) { return false }
  if @spot().chamber != @maze.spots[to].chamber { @crossings.add((@at, to)) }
  @at = to
  @visited.add(to)
  true
}

pub fn Wander.pierce(edit self) -> ignorable Bool {
  claim result == old @can_pierce(@at)
  claim if not result { identical(self, old self) }
  claim if @spot().beyond is some(beyond) { @can_pass(@at, beyond) }

  // It opens the chamber beyond and no other, and closes nothing.
  claim if result and @spot().beyond is some(beyond) {
    every chamber: u8 {
      @open_chambers.has(chamber)
        == (chamber == @maze.spots[beyond].chamber or (old @open_chambers).has(chamber))
    }
  }

  claim identical(@maze, old @maze) and @at == old @at and identical(@visited, old @visited)
  claim identical(@crossings, old @crossings)

  beyond = @spot().beyond else return false
  if @can_pass(@at, beyond) { return false }
  @bores[@at] = beyond
  @open_chambers.add(@maze.spots[beyond].chamber)
  true
}
