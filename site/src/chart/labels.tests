import ../rules/names

test "the names on the usual list take the average room for their letters" {
  name = names.polder_name(each(0..440))
  expect ems_for(name) == F32(name.size) * letter_width
}

test "an accent takes no room, however it was typed" {
  expect ems_for(each("Mariënwaard", "Marie\u{308}nwaard")) == ems_for("Marienwaard")
}
