import ./helpers { short_meet, small_meet, small_meet_with }

const last_plan = `{"name": "Pack", "packs": [{"until": "1 km"}]}`

test "the name is the first that's free, whatever the case" {
  (taken, free) = each(
    (`{"name": "Suggested 2"}`, "Suggested"),
    (`{"name": " SUGGESTED "}`, "Suggested 2"),
    (`{"name": "suggested 2"}, {"name": "Suggested 4"}, {"name": "Suggested"}`, "Suggested 3"),
  )

  expect free_name(meet.read(small_meet_with(last_plan, taken))) == free
}

// Pastes the plan in the output after the meet's last, and expects the rest to be its report.
fn expect_same_when_pasted(text: Str, last: Str, output: Str, seed: Int, races: Int) {
  line = output.lines()[1]
  pasted = meet.read(text.replace(last, "{last}, {line}"))
  expect output == "Add this to your plans:\n{line}\n\n{report.compare(pasted, seed, races)}"
}

test "every candidate can be pasted, however the runners and the ends are spelled" {
  text = small_meet
    .replace(`"Ada"`, `"A \"da\" \\"`)
    .replace(`"Bea"`, `" Béa 🏃 "`)
    .replace(`"name": "Cleo", `, "")
    .replace(`"wind"`, `"splits": ["0.3\tmi", "1200yd"], "wind"`)
    .replace(`"2 km"`, `"2000.0\nm"`)
  entered = meet.read(text)
  for candidate in candidates.list(entered) {
    expect_same_when_pasted(text, last_plan, present(entered, [candidate], 4, 2), 4, 2)
  }
}

test "the report is the pasted plan's, even with the largest seed" {
  text = short_meet([228, 228, 228, 276], scorers: 3)
  output = suggest(meet.read(text), Int.max_value(), 5, 10)
  expect_same_when_pasted(text, `{"name": "Own pace"}`, output, Int.max_value(), 5)
}
