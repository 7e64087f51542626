import random { Rng }
import ../helpers/cheeses { expect_same_cheese }
import ../wheel/paste { cheese_of }
import ../wheel/wheel { Wheel, WheelNumber }
import ./diary { moves_in }

fn fresh(number: WheelNumber) -> Cheese {
  cheese_of(Wheel(number)) else panic("it's a sound wheel")
}

fn brought_back(cheese: Cheese, number: WheelNumber) -> Cheese {
  retraced(fresh(number), moves_in(cheese.diary.marks)) else panic("it's an allowed walk")
}

fn rest(edit cheese: Cheese, ticks: Int) {
  for _ in 0..ticks { cheese.ripen() }
}

// It seldom turns back, and pierces most dead ends, so it soon has several chambers growing.
fn roam(edit cheese: Cheese, steps: Int, edit rng: Rng) {
  var last: Size = cheese.wander.at
  for _ in 0..steps {
    if rng.chance(0.8) { cheese.pierce() }
    exits = cheese.wander.exits(cheese.wander.at)
    onward = exits.filter(exit => exit != last or exits.size == 1)
    last = cheese.wander.at
    expect cheese.step(onward[rng.below(onward.size)])
    rest(edit cheese, rng.below(4))
  }
}

test "a cheese comes back cell for cell, whenever it was saved, and grows on in the same way" {
  set_time_limit(10m)
  number = each(2, 7, 44)
  var cheese = fresh(number), rng = random.new(number)

  // These fall on each side of the times that it takes to settle, to ripen, and to do both.
  for ticks in [0, 1, 70, 519, 520, 521, 999, 1000, 1001, 1519, 1520, 3000, 5] {
    roam(edit cheese, 20 + rng.below(200), edit rng)
    rest(edit cheese, ticks)
    expect_same_cheese(brought_back(cheese, number), cheese)
  }

  var back = brought_back(cheese, number), twin_rng = copy rng
  roam(edit cheese, 100, edit rng)
  roam(edit back, 100, edit twin_rng)
  expect_same_cheese(back, cheese)
  expect cheese.wander.open_chambers.size >= 4
}

test "so does one whose first bloom was still growing when the breath set off" {
  set_time_limit(5m)
  var cheese = fresh(1), rng = random.new(1)
  rest(edit cheese, each(0, 30, 519, 520))
  roam(edit cheese, 40, edit rng)
  rest(edit cheese, 1010)
  expect_same_cheese(brought_back(cheese, 1), cheese)
}

test "a walk is refused if it passes a wall, pierces what isn't a dead end, or leaves the maze" {
  var cheese = fresh(7), rng = random.new(7)
  while cheese.wander.crossings.is_empty() { roam(edit cheese, 100, edit rng) }
  moves = moves_in(cheese.diary.marks)
  expect allows(cheese.wander.maze, moves)
  altered = each(
    moves.filter(move => move != :pierce),
    [Move.pierce] + moves,
    moves + [Move.step(-1)],
    moves + [Move.step(cheese.wander.maze.spots.size)],
    moves + [Move.step(cheese.wander.at)],
  )
  expect not allows(cheese.wander.maze, altered) and retraced(fresh(7), altered) is none
}

// A change to how wheels are made, or to how blue grows, would change or spoil people's saves.
test "one of the first saves still gives the cheese that it was saved from" {
  set_time_limit(2m)
  marks: List<u8> = [
    216, 183, 56, 65, 211, 77, 92, 75, 77, 77, 75, 77, 209, 77, 75, 77, 75, 77, 172, 140, 75, 77,
    75, 77, 77, 75, 77, 77, 75, 77, 75, 77, 255, 240, 208, 255, 243, 182, 117, 71, 71, 69, 71, 69,
    71, 71, 69, 71, 69, 71, 69, 41, 69, 71, 71, 69, 71, 69, 71, 69, 71, 69, 71, 69, 174, 113, 210,
    71, 210, 71, 255, 213,
  ]
  cheese = retraced(fresh(7), moves_in(marks)) else panic("it has been spoiled")
  expect cheese.wander.at == 369 and cheese.mold.vigor.count(vigor => vigor > 0) == 24_511
  expect cheese.mold.vigor.sum(vigor => Int(vigor)) == 12_329_830
  expect cheese.mold.woke_at.sum() == 3_589_830
}
