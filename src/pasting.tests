const point = "Human waste must pass through Papatūānuku before it ever reaches the water."

test "ten words in a row are found, whatever their case, macrons or punctuation" {
  typed = "One said: “WASTE must pass through Papatuanuku, before it ever reaches the…”"
  expect new_runs(typed, "").first_in(point)
    == "WASTE must pass through Papatuanuku before it ever reaches the"
}

test "nine words aren't, and nor are ten that the council had already written" {
  expect new_runs("So waste must pass through Papatūānuku before it ever reaches us", "")
      .first_in(point)
    is none
  expect new_runs("We agree. {point}", point).first_in(point) is none
}

expect new_runs("", "").is_empty()
