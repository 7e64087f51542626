// slow/every_wheel.stet plays all the other wheels too.
test "a mouse on a desk, or a finger on a phone, can open every chamber" {
  set_time_limit(10m)
  var player = Player(each(1, 44, 733), each(Hand.mouse, Hand.finger))
  expect player.open_every_chamber()
  for chamber in 0..player.game.wheel.chambers.size {
    expect player.game.cheese.wander.open_chambers.has(u8(chamber))
  }
}
