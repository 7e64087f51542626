// slow/every_wheel.stet plays all the other wheels too.
test "a mouse on a desk, or a finger on a phone, can open every chamber" {
  set_time_limit(10m)
  hand = each(Hand.mouse, Hand.finger)
  var game = Game(each(1, 44, 733), hand.screen())
  expect open_every_chamber(edit game, hand)
  for chamber in 0..game.wheel.chambers.size {
    expect game.cheese.wander.open_chambers.has(u8(chamber))
  }
}
