test "a save that arrives before this tab has tried one is a reason to open the wheel again" {
  var hold = Hold(7, each(none, some(Text("old"))))
  has_tried = each(false, true)
  if has_tried { expect hold.try_for_place(1) }
  hold.compare("newer")
  expect hold.standing == if has_tried { :taken } else { :behind }
  expect not hold.try_for_place(1)
}

test "a save that has gone stops the wander, unless it was a spoiled one" {
  var hold = Hold(7, "old")
  is_spoiled = each(false, true)
  if is_spoiled { hold.spoil() }
  hold.compare(none)
  expect hold.standing == if is_spoiled { :kept } else { :thrown_away }
  expect hold.try_for_place(23) == is_spoiled
}

test "a wander that has been turned away only takes a place in its turn, or if its tab freed it" {
  var hold = Hold(7, none)
  precedence = each(Precedence.has_turn, Precedence.freed_the_place)
  expect not hold.needs_turn(16) and hold.needs_turn(17) and not hold.needs_turn(24)
  expect not hold.try_for_place(24, precedence: precedence) and hold.standing == :no_place
  save_count = each(0, 23)
  expect hold.needs_turn(save_count) and not hold.try_for_place(save_count)
  expect hold.try_for_place(save_count, precedence: precedence)
  hold.note_write("first", true)
  expect not hold.needs_turn(23) and hold.try_for_place(25)
}
