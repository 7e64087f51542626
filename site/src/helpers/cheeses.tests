// A maze that's small enough to follow by hand, and a way to compare two cheeses.
import vectors { vec2 }
import ../rules/cheese { Cheese }
import ../rules/grid { Cell, cell_count }
import ../rules/maze { Spot }
import ../rules/mold { Mold }

// Three chambers in a row, with a dead end on each side of each wall.
//
//     0 - 1 - 2 | 3 - 4 | 5 - 6
//
// A needle through either of the outer ends comes out in the middle chamber.
pub fn row_of_three() -> List<Spot> {
  [
    Spot { at: vec2(0.0, 0.0), chamber: 0, cracks: [1], beyond: 3 },
    Spot { at: vec2(10.0, 0.0), chamber: 0, cracks: [0, 2] },
    Spot { at: vec2(20.0, 0.0), chamber: 0, cracks: [1], beyond: 3 },
    Spot { at: vec2(30.0, 0.0), chamber: 1, cracks: [4], beyond: 2 },
    Spot { at: vec2(40.0, 0.0), chamber: 1, cracks: [3], beyond: 5 },
    Spot { at: vec2(50.0, 0.0), chamber: 2, cracks: [6], beyond: 4 },
    Spot { at: vec2(60.0, 0.0), chamber: 2, cracks: [5], beyond: 4 },
  ]
}

// It's all that can be seen of a cheese, and all that its growth from here on depends on.
pub fn expect_same_cheese(back: Cheese, saved: Cheese) {
  expect back.wander == saved.wander and back.diary == saved.diary
  expect back.mold.air.entry_list() == saved.mold.air.entry_list()
  expect growing_by_chamber(back.mold) == growing_by_chamber(saved.mold)
  var unlike = 0
  for cell in 0..cell_count {
    if back.mold.vigor[cell] != saved.mold.vigor[cell]
        or back.mold.ripeness(cell) != saved.mold.ripeness(cell) {
      unlike += 1
    }
  }

  expect unlike == 0
}

fn growing_by_chamber(mold: Mold) -> List<Cell> {
  mold.growing.sorted_by(cell => mold.paste.chambers[cell])
}
