// What the cellar holds, and in what order.
import ../rules/diary { moves_in }
import ../rules/retrace { allows }
import ../wheel/wheel { Wheel, WheelNumber, wheel_count }
import ./save { Save, Stamp, last_stamp }

pub const most_wanders = 24

// One wheel's place in the cellar. It has no save if that's spoiled.
pub data Niche { key wheel: WheelNumber, save: Save? }

pub fn Niche.stamp(self) -> Int { @save?.saved_at else -1 }

// This takes a while, since it has to make the wheel.
pub fn Niche.is_sound(self) -> Bool {
  @save is some(save) and allows(Wheel(@wheel).maze, moves_in(save.marks))
}

// The spoiled ones come last.
pub fn latest_first(niches: [Niche]) -> List<Niche> {
  claim is_permutation(result, niches)
  claim every i in 1..result.size { result[i - 1].stamp() >= result[i].stamp() }

  niches.sorted_by(niche => -niche.stamp())
}

// The least stamp that puts a save ahead of all of these.
pub fn stamp_after(niches: [Niche]) -> Stamp {
  claim every niche in niches { niche.stamp() < result or result == last_stamp }

  min((niches.map(Niche.stamp).max() else -1) + 1, last_stamp)
}

pub fn wheels_other_than(taken: [WheelNumber]) -> List<WheelNumber> {
  claim every wheel: WheelNumber { result.has(wheel) == not taken.has(wheel) }

  var others = List<WheelNumber>()
  for next in 1..=wheel_count {
    if not taken.has(next) { others.push(next) }
  }

  others
}
