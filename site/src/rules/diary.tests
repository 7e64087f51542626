type Far = Int where 0 <= it <= 9000
type Near = Int where -50 <= it <= 50
type Rest = Int where 0 <= it <= 120
type Deed = leap(Far) | hop(Near) | pierce | rest(Rest)

fn tick_by_tick(moves: [Move]) -> List<Move> {
  moves.flat_map(move => if move is :wait(ticks) {
    List.filled(ticks, Move.wait(1))
  } else {
    [move]
  })
}

test "a diary reads back as it was written" (deeds: List<Deed>) {
  var diary = Diary(), moves = List<Move>(), spot = 0, rest = 0
  for deed in deeds {
    if deed is :rest(ticks) {
      for _ in 0..ticks { diary.note_tick() }
      moves.push(:wait(min(rest + ticks, 1520) - min(rest, 1520)))
      rest += ticks
      continue
    }

    rest = 0
    if deed is :pierce {
      diary.note_piercing()
      moves.push(:pierce)
    } else {
      if deed is :leap(to) { spot = to }
      if deed is :hop(by) { spot = max(spot + by, 0) }
      diary.note_step(spot)
      moves.push(:step(spot))
    }
  }

  expect tick_by_tick(moves_in(diary.marks)) == tick_by_tick(moves)
}

test "marks mean what they did in the first saves" {
  expect moves_in([76, 74, 178, 69, 208, 255, 209, 144, 0]) == [
    :step(1), :wait(1), :step(1), :wait(2), :step(96), :pierce, :wait(47), :wait(1), :step(-1464),
  ]
}

test "a step along a crack takes one byte, and a day's rest takes a few" {
  var diary = Diary()
  for spot in 1..=1000 {
    diary.note_step(spot)
    diary.note_tick()
  }

  expect diary.marks.size == 1000
  for _ in 0..24 * 3600 * 20 { diary.note_tick() }
  expect diary.marks.size == 1033
}
