import ../helpers/games { after_first_piercing, pass }
import ../helpers/saves { save_at, without_piercings }

test "the latest comes first and a spoiled one last, and a tie keeps its order" {
  niches = [
    Niche { wheel: 1, save: none },
    Niche { wheel: 2, save: save_at(0) },
    Niche { wheel: 3, save: save_at(90) },
    Niche { wheel: 4, save: save_at(90) },
    Niche { wheel: 5, save: save_at(last_stamp) },
  ]
  expect latest_first(niches).map(niche => niche.wheel) == [5, 3, 4, 2, 1]
  expect stamp_after(niches[..4]) == 91 and stamp_after(niches) == last_stamp
  expect stamp_after([]) == 0 and latest_first([]).is_empty()
}

test "a walk is sound in its own wheel, and not without its piercing" {
  set_time_limit(2m)
  var game = after_first_piercing()
  expect game.cheese.wander.exits(game.cheese.wander.at).size == 2
  game.handle(:aim(:place(game.wheel.chambers[1].hollow.at)))
  pass(edit game, 2.0, frame_rate: 4.0)

  save = Save { ..save_at(0), marks: game.cheese.diary.marks }
  expect Niche { wheel: 7, save }.is_sound() and not Niche { wheel: 2, save }.is_sound()
  expect not Niche { wheel: 7, save: without_piercings(save) }.is_sound()
}

expect wheels_other_than([1, 7, 7, 999]).size == 996
