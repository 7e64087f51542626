import random { Rng }
import vectors { vec2 }
import ../helpers/cheeses { expect_same_cheese }
import ../helpers/games {
  after_first_piercing, at_second_dead_end, click, close_game, false_end, pass, pull_back, tap,
}
import ../rules/cheese { travel }
import ../rules/maze { way_to }
import ../wheel/shapes { distance, origin, polar }

const screen_middle: Point = vec2(640.0, 400.0)

test "the breath drifts toward the pointer, and comes to rest at the wall" {
  var game = close_game()
  for eighth in 0..8 {
    direction = polar(1.0, F64(eighth) * 0.785)
    game.handle(:aim(:place(vec2(0.0, 0.0))))
    pass(edit game, 4.0)
    game.handle(:aim(:mouse(screen_middle + direction * 380.0)))
    pass(edit game, 5.0)
    rest = game.breath.at
    pass(edit game, 1.0)
    expect game.breath.at == rest and game.breath.next is none
    expect rest.dot(direction) > 200.0 and game.cheese.wander.spot().chamber == 0
  }
}

test "it stops under a pointer that's near" {
  var game = close_game()
  game.handle(:aim(:mouse(screen_middle + vec2(0.0, -70.0))))
  pass(edit game, 3.0)
  expect distance(game.frame().to_screen(game.breath.at), vec2(640.0, 330.0)) < 15.0
}

// At each of these spots the best way ahead begins with a step back.
test "a held key doesn't leave the breath shuttling between two spots" {
  (number, spot, heading) = each((1, 716, vec2(0.0, -1.0)), (4, 112, vec2(0.0, 1.0)))
  var game = close_game(number)
  travel(edit game.cheese, spot)
  game.breath = Breath { at: game.cheese.wander.spot().at }
  for _ in 0..30 * 60 {
    // A key that's held repeats.
    game.handle(:aim(:heading(heading)))
    game.move_breath(1.0 / 60.0)
  }

  expect game.breath.next is none
}

// Whether some arrow key, or pair of them, starts the breath straight into another chamber.
fn Game.has_key_into(edit self, chamber: u8) -> Bool {
  for x in -1..=1 {
    for y in -1..=1 {
      @breath = Breath { at: @cheese.wander.spot().at }
      @handle(:aim(:nowhere))
      @handle(:aim(:heading(vec2(F64(x), F64(y)))))
      @move_breath(0.0)
      if @breath.next is some(next) and @wheel.maze.spots[next].chamber == chamber { return true }
    }
  }

  false
}

test "the keys can take a long bore that has a shorter way beside it" {
  var game = close_game(53)
  travel(edit game.cheese, 4999)
  game.cheese.pierce()
  beyond = game.cheese.wander.spot().beyond else panic("it's a dead end")
  expect game.has_key_into(game.wheel.maze.spots[beyond].chamber)
}

// Two bores from one spot to one chamber may be too close for eight headings to tell apart.
test "with every wall pierced, the keys can cross wherever there's a bore, either way" {
  set_time_limit(5m)
  var game = close_game(each(1, 21, 132))
  maze = copy game.wheel.maze
  for spot in maze.tour {
    game.cheese.step(spot)
    game.cheese.pierce()
  }

  for spot in maze.tour[1..] {
    expect game.cheese.step(spot)
    for next in game.cheese.wander.exits(spot) {
      expect maze.spots[spot].cracks.has(next) or game.has_key_into(maze.spots[next].chamber)
    }
  }
}

test "a game has stepped from the breath's first step on, even once it's back where it began" {
  var game = close_game()
  pass(edit game, 1.0, frame_rate: 4.0)
  expect not game.has_stepped()
  game.handle(:aim(each(Aim.mouse(vec2(640.0, 360.0)), Aim.heading(vec2(1.0, 0.0)))))
  for frame in 0..24 {
    if frame == 8 { game.handle(:aim(:place(vec2(0.0, 0.0)))) }
    pass(edit game, 0.25, frame_rate: 4.0)
    expect game.has_stepped() == (game.cheese.mold.air.size > 1)
  }

  expect game.cheese.wander.at == 0 and game.has_stepped()
}

test "the frame rate doesn't change the pace" {
  var game = close_game()
  game.handle(:aim(:place(vec2(0.0, -400.0))))
  pass(edit game, 2.0, frame_rate: each(16.0, 128.0))

  // It takes about a second to cross the hollow's 62 units, and then goes 150 in the next.
  expect game.cheese.mold.now == 40 and game.breath.at.y.is_near(-212.0, 12.0)
}

test "while pulled back, the breath rests and the blue goes on growing" {
  var game = Game(1, screen_middle * 2.0)
  game.handle(:aim(each(Aim.mouse(origin), Aim.finger(origin), Aim.heading(vec2(0.0, -1.0)))))
  pass(edit game, 2.0)
  expect game.cheese.wander.visited.size == 1 and game.cheese.mold.growing.size > 100
}

const above: Point = vec2(640.0, 20.0)

fn at_top_of_heart() -> Game {
  var game = close_game()
  game.handle(:aim(:mouse(above)))
  pass(edit game, 4.0)
  game
}

test "a click at a dead end brings the needle from the rind, and it opens the wall as it lands" {
  var game = at_top_of_heart()
  game.handle(:click(above))
  pass(edit game, 1.0)
  [needle] = game.needles else panic("there's one needle")
  expect needle.entry.length().is_near(1310.0, 0.01) and needle.entry.y < -1200.0
  expect needle.tip == game.breath.at and needle.unseals == 1
  expect game.cheese.wander.open_chambers.size == 1 and game.light_in(1) == 0.0
  pass(edit game, 3.0)
  expect game.cheese.wander.spot().chamber == 1
  expect [0, 1, 2].map(chamber => game.light_in(u8(chamber))) == [1.0, 1.0, 0.0]
  expect needle.depth(needle.lands_at) == 1.0 and needle.depth(game.seconds) == 0.0
}

test "clicking again, turning away or pulling back doesn't upset a needle that's on its way" {
  var game = at_top_of_heart()
  game.handle(:pierce)
  pass(edit game, 1.0)
  game.handle(
    each(
      Request.click(above),
      Request.pierce,
      Request.switch_view,
      Request.aim(:place(vec2(0.0, 0.0))),
    )
  )
  pass(edit game, 2.0)
  expect game.needles.size == 1 and game.cheese.wander.open_chambers.has(1)
}

test "a click away from any dead end pierces nothing" {
  var game = close_game()
  game.handle(:click(vec2(640.0, 300.0)))
  game.handle(:pierce)
  pass(edit game, 4.0)
  expect game.needles.is_empty()
}

test "at a dead end any click pierces, but not a tap that draws the breath back" {
  var game = at_top_of_heart()
  game.handle(:tap(vec2(640.0, 600.0)))
  pass(edit game, 4.0)
  expect game.needles.is_empty()
  game.handle(:click(vec2(640.0, 600.0)))
  pass(edit game, 1.0)
  expect game.needles.size == 1
}

test "a click on a dead end that's further off sends the breath to pierce it" {
  var game = close_game()
  game.handle(:click(above))
  pass(edit game, 5.0)
  expect game.cheese.wander.open_chambers.has(1)
}

test "however the window was pulled back, pressing the cave twice only drifts in" {
  set_time_limit(2m)
  var game = at_top_of_heart()
  far = each(0.76, 1.0)
  game.handle(:switch_view)
  game.camera = Camera { ..game.camera, distance: far, wanted_distance: far }
  pixel = vec2(20.0, 20.0)
  press = each(Request.click(pixel), Request.tap(pixel))
  game.handle(press)
  game.advance(each(0.0, 0.25, 0.5), _ => {})
  game.handle(press)
  pass(edit game, 1.0)
  expect game.camera.is_close() and game.needles.is_empty()

  // The view needn't have come to rest for a press to count.
  game.handle(:click(pixel))
  expect game.errand is :going_to_pierce(_)
}

const cave: Point = vec2(100.0, 400.0)
const rind: Point = vec2(640.0, 50.0)
const below: Point = vec2(640.0, 780.0)

type WayIn = click(Point) | tap(Point) | double_tap(Point) | key | scroll

test "drifting back in leaves the breath where it was, until the mouse is really moved" {
  set_time_limit(2m)
  var game = at_second_dead_end()
  pull_back(edit game)
  before = copy game.cheese.wander
  game.handle(:aim(:mouse(below)))
  var mouse = below
  match each(
    WayIn.click(cave),
    WayIn.click(rind),
    WayIn.tap(rind),
    WayIn.double_tap(cave),
    WayIn.key,
    WayIn.scroll,
  ) {
    :click(pixel) => {
      click(edit game, pixel)
      mouse = pixel
    }
    :tap(pixel) => tap(edit game, pixel)
    :double_tap(pixel) => {
      tap(edit game, pixel)
      game.advance(0.5, _ => {})
      tap(edit game, pixel)
    }
    :key => game.handle(:switch_view)
    :scroll => game.handle(:zoom(5.0))
  }

  pass(edit game, 3.0)
  game.handle(:aim(:mouse(mouse + vec2(2.0, 2.0))))
  pass(edit game, 3.0)
  expect game.camera.distance == 0.0 and game.cheese.wander == before and game.needles.size == 1
  game.handle(:aim(:mouse(screen_middle + vec2(0.0, 200.0))))
  pass(edit game, 1.0)
  expect game.breath.at.y > before.spot().at.y + 50.0
}

test "an aim from before the pull back doesn't draw the breath on afterward, unless it's held" {
  var game = close_game()
  (aim, is_held) = each(
    (Aim.mouse(above), false),
    (Aim.place(vec2(0.0, -300.0)), false),
    (Aim.finger(above), true),
    (Aim.heading(vec2(0.0, -1.0)), true),
  )
  game.handle(:aim(aim))
  pass(edit game, 1.0)
  game.handle(:switch_view)
  pass(edit game, 2.0)
  rest = game.breath.at
  game.handle(:switch_view)
  pass(edit game, 3.0)
  expect (game.breath.at != rest) == is_held
}

fn random_request(edit rng: Rng) -> Request {
  pixel = vec2(1280.0 * rng.float(), 800.0 * rng.float())
  match rng.below(12) {
    0 | 1 => :aim(:mouse(pixel))
    2 => :aim(:heading(pixel - screen_middle))
    3 => :let_go
    4 | 5 => :click(pixel)
    6 | 7 => :tap(pixel)
    8 | 9 => :pierce
    10 => :zoom(3.0 * rng.float())
    else => :switch_view
  }
}

test "whatever is asked, the breath never leaps, and each needle makes one bore" {
  set_time_limit(5m)
  number = each(3, 4)
  var game = close_game(number), rng = random.new(number)
  for _ in 0..600 {
    before = game.breath.at
    if rng.chance(0.3) { game.handle(random_request(edit rng)) }
    may_rush = game.trip is not :staying
    pass(edit game, 0.1)
    expect may_rush or distance(before, game.breath.at) <= 15.001
    landed = game.needles.count(needle => needle.lands_at <= game.seconds)
    expect game.cheese.wander.bores.size == landed
  }

  expect game.needles.size > 2
}

test "whatever is asked and then left alone, the breath comes to rest" {
  set_time_limit(5m)
  number = each(6, 8)
  var game = close_game(number), rng = random.new(number)
  for _ in 0..100 {
    game.handle(random_request(edit rng))
    pass(edit game, 30.0, frame_rate: 4.0)
    expect game.breath.next is none and game.errand is :drifting
  }

  expect game.needles.size > 2
}

test "whatever brought the breath to rest, no run of zooms moves it" {
  set_time_limit(5m)
  number = each(5, 7)
  var game = close_game(number), rng = random.new(number)
  for round in 0..24 {
    pixel = vec2(1280.0 * rng.float(), 800.0 * rng.float())
    game.handle(:aim(if round % 3 == 0 { :mouse(pixel) } else { :finger(pixel) }))
    if round % 3 == 1 { game.handle(:let_go) }
    pass(edit game, 20.0, frame_rate: 4.0)
    rest = game.breath.at
    for _ in 0..=rng.below(8) {
      game.handle(:zoom(0.4 + rng.float()))
      game.advance(0.25 * rng.float(), _ => {})
      if rng.chance(0.5) { pass(edit game, 1.0, frame_rate: 4.0) }
      expect game.breath.at == rest
    }

    game.handle(:zoom(100.0))
    pass(edit game, 3.0, frame_rate: 4.0)
    expect game.breath.at == rest
  }

  expect game.cheese.wander.visited.size > 100
}

test "a game resumes pulled back, and a minute later is just as if the breath had rested" {
  set_time_limit(5m)
  var game = after_first_piercing()
  game.handle(:aim(:place(game.wheel.chambers[1].hollow.at)))
  pass(edit game, 13.0)
  expect game.cheese.wander.spot().is_in_hollow and game.cheese.wander.spot().chamber == 1

  var back = Game.resumed(7, game.cheese.diary.marks, game.screen) else panic("it's a real walk")
  expect_same_cheese(back.cheese, game.cheese)
  expect back.camera.distance == 1.0 and back.breath.at == game.breath.at
  expect [0, 1, 2].map(chamber => back.light_in(u8(chamber))) == [1.0, 1.0, 0.0]
  expect back.needles == [Needle { ..game.needles[0], unseals: none, lands_at: -60.0 }]

  end = game.cheese.mold.now + 1200
  while game.cheese.mold.now < end { pass(edit game, 0.01, frame_rate: 100.0) }
  pass(edit back, 60.01, frame_rate: 100.0)
  expect_same_cheese(back.cheese, game.cheese)
}

fn Game.put_breath_near(edit self, place: Point, apart: F64) {
  spots = copy @wheel.maze.spots
  way = way_to(
    spots,
    @cheese.wander.at,
    spot => spots[spot].chamber == 13 and (distance(spots[spot].at, place) - apart).abs() < 5.0,
  )
  for next in way else panic("there's a spot there") {
    if not @cheese.wander.can_pass(@cheese.wander.at, next) { @cheese.pierce() }
    @cheese.step(next)
  }

  @breath = Breath { at: @cheese.wander.spot().at }
  @camera.focus = @breath.at
}

test "a press where two cracks meet at a wall has the nearest glint flare, from there or further off" {
  var game = close_game(7)
  (apart, key) = each((0.0, true), (0.0, false), (50.0, false))
  game.put_breath_near(false_end, apart)
  pixel = game.frame().to_screen(false_end)
  game.handle(if key { :pierce } else { each(Request.click(pixel), Request.tap(pixel)) })
  expect game.errand is :drifting

  wander = game.cheese.wander
  flaring = game.cues.flare?.spot else panic("a glint flares")
  expect wander.is_sealed_beyond(flaring)
    and wander.open_chambers.has(wander.maze.spots[flaring].chamber)
  for number, spot in wander.maze.spots {
    if wander.is_sealed_beyond(number) and wander.open_chambers.has(spot.chamber) {
      expect distance(spot.at, false_end) >= distance(wander.place_of(flaring), false_end)
    }
  }
}

test "nothing flares for a tap that only steers, or when there's no glint left" {
  var game = close_game(7)
  game.handle(:tap(vec2(640.0, 250.0)))
  expect game.cues.flare is none
  for chamber in 0..37 {
    travel(
      edit game.cheese,
      game.wheel.maze.spots.find_where(spot => spot.chamber == chamber) else panic("it has one"),
    )
  }

  game.put_breath_near(false_end, 0.0)
  game.handle(:pierce)
  expect game.cues.missed_at is not none and game.cues.flare is none
}
