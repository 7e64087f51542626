// The places where a breath can be, and the ways between them.
import ./grid { Point }

// A place on a crack, or in a hollow. Spots are known by their positions in the maze's list.
pub data Spot {
  at: Point,
  chamber: u8,
  // The spots that a crack joins this one to.
  cracks: List<Size> = [],
  // Where a needle through this spot comes out.
  beyond: Size? = none,
  is_in_hollow: Bool = false,
}

pub fn Spot.is_dead_end(self) -> Bool { @cracks.size == 1 }

// Whether a breath can go straight from here to another spot, with a piercing if need be.
pub fn Spot.leads_to(self, other: Size) -> Bool { @cracks.has(other) or @beyond == other }

// The tour is a round trip through every spot. It's the evidence that nothing is out of reach.
pub type Maze { pub readonly spots: List<Spot>, pub readonly tour: List<Size> }
  claim @spots.size > 0
  claim every spot in @spots { fits_among(spot, @spots) }
  claim is_round_trip(@tour, @spots)
  claim every spot in 0..@spots.size { @tour.has(spot) }

// Returns none if a spot is out of reach, or doesn't fit among the others.
pub fn Maze.checked(take spots: List<Spot>) -> Maze? {
  claim if result is some(maze) { identical(maze.spots, old spots) }

  if spots.is_empty() or not spots.all(spot => fits_among(spot, spots)) { return none }
  tour = try plan_tour(spots)
  if not is_round_trip(tour, spots) or not visits_all(tour, spots.size) { return none }
  Maze { spots, tour }
}

// Cracks stay in their chamber. Every dead end, and nothing else, has another chamber beyond it.
fn fits_among(spot: Spot, spots: [Spot]) -> Bool {
  if not spot.cracks.all(to => to < spots.size and spots[to].chamber == spot.chamber) {
    return false
  }

  beyond = spot.beyond else return not spot.is_dead_end()
  spot.is_dead_end() and beyond < spots.size and spots[beyond].chamber != spot.chamber
}

fn is_round_trip(tour: [Size], spots: [Spot]) -> Bool {
  if tour.first() != 0 or tour.last() != 0 or tour.any(spot => spot >= spots.size) { return false }
  for i in 1..tour.size {
    if not spots[tour[i - 1]].leads_to(tour[i]) { return false }
  }

  true
}

fn visits_all(tour: [Size], spot_count: Size) -> Bool {
  visited = Set.of(tour)
  for spot in 0..spot_count {
    if not visited.has(spot) { return false }
  }

  true
}

// Goes to the nearest spot that it hasn't seen until there are none, and then goes home.
fn plan_tour(spots: [Spot]) -> List<Size>? {
  var tour: List<Size> = [0]
  var seen = Set.of(tour)
  while seen.size < spots.size {
    tour.append(try way_to(spots, tour[tour.size - 1], spot => not seen.has(spot)))
    seen.add(tour[tour.size - 1])
  }

  tour.append(try way_to(spots, tour[tour.size - 1], spot => spot == 0))
  tour
}

// The steps to the nearest goal, through any wall that can be pierced.
pub fn way_to(spots: [Spot], start: Size, is_goal: fn(Size) -> Bool) -> List<Size>? {
  var came_from = Map<Size, Size>(), waiting = Deque<Size>()
  came_from[start] = start
  waiting.push_back(start)
  while waiting.pop_front() is some(spot) {
    if is_goal(spot) { return steps_to(came_from, spot) }
    var exits = spots[spot].cracks
    if spots[spot].beyond is some(beyond) { exits.push(beyond) }
    for next in take exits {
      if came_from.has(next) { continue }
      came_from[next] = spot
      waiting.push_back(next)
    }
  }

  none
}

// The steps by which a search came to `end`. Its start is the spot that came from itself.
pub fn steps_to(came_from: Map<Size, Size>, end: Size) -> List<Size> {
  var steps = List<Size>(), spot: Size = end
  while came_from.get(spot) is some(previous) and previous != spot {
    steps.push(spot)
    spot = previous
  }

  steps.reversed()
}
