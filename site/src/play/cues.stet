// What shows a person where the needle would come, when they've pressed somewhere that it won't.
import ../rules/grid { Point }
import ../rules/wander { Wander }
import ../wheel/shapes { distance }

// A glint that's showing where a needle would come.
pub data Flare { spot: Size, began_at: F64 }

pub data Cues {
  // When the needle was last asked for with no dead end at hand.
  missed_at: F64? = none,
  flare: Flare? = none,
}

pub fn Cues.note_miss(edit self, wander: Wander, now: F64) {
  @missed_at = now
  @flare_near(wander, wander.at, now)
}

pub fn Cues.flare_near(edit self, wander: Wander, spot: Size, now: F64) {
  glint = nearest_glint(wander, wander.place_of(spot)) else return
  @flare = Flare { spot: glint, began_at: now }
}

// A glint of gold marks each dead end that's in an open chamber and has a sealed one beyond it.
pub fn has_glint(wander: Wander, spot: Size) -> Bool {
  wander.is_sealed_beyond(spot) and wander.open_chambers.has(wander.maze.spots[spot].chamber)
}

fn nearest_glint(wander: Wander, place: Point) -> Size? {
  List
    .filled_by(wander.maze.spots.size, spot => Size(spot))
    .filter(spot => has_glint(wander, spot))
    .min_by(spot => distance(wander.place_of(spot), place))
}
