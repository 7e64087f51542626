import ../helpers/saves { save_at }

test "a save reads back, but not if it's cut short anywhere" (save: Save) {
  text = save.text()
  expect Save.read(text) == save
  for size in 0..text.size { expect Save.read(text.first_bytes(size)) is none }
}

test "nor if its walk or its counts have been damaged" {
  text = save_at(5).text()
  (was, now) = each(("TE3Q", "TE3R"), ("TE3Q", ""), (":2,", ":3,"), (":37,", ":2,"))
  expect text.contains(was) and Save.read(text.replace(was, now)) is none
}

test "a save from before they named a dead end still reads" {
  text = `{"save":{"marks":"TE3Q","awaits_needle":true,"open_count":2,"chamber_count":37,"picture":"","saved_at":5},"checksum":3336847680}`
  expect Save.read(text) == Save { ..save_at(5), awaits_needle: true, going_to_pierce: none }
}
