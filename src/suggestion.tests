import ./helpers { meters, short_meet, small_meet, small_meet_with }
import ./meet_file
import ./packs { Plan }

const last_plan = `{"name": "Pack", "packs": [{"until": "1 km"}]}`

test "the name is the first that's free, whatever the case" {
  (taken, free) = each(
    (`{"name": "Suggested 2"}`, "Suggested"),
    (`{"name": " SUGGESTED "}`, "Suggested 2"),
    (`{"name": "suggested 2"}, {"name": "Suggested 4"}, {"name": "Suggested"}`, "Suggested 3"),
  )

  expect free_name(meet_file.read(small_meet_with(last_plan, taken))) == free
}

// Pastes the plan in the output after the meet's last, and expects the rest to be its report.
fn expect_same_when_pasted(text: Str, last: Str, output: Str, seed: Int, races: Int) {
  line = output.lines()[1]
  pasted = meet_file.read(text.replace(last, "{last}, {line}"))
  expect output == "Add this to your plans:\n{line}\n\n{report.compare(pasted, seed, races)}"
}

test "every candidate can be pasted, however the runners and the ends are spelled" {
  text = small_meet
    .replace(`"Ada"`, `"A \"da\" \\"`)
    .replace(`"Bea"`, `" Béa 🏃 "`)
    .replace(`"name": "Cleo", `, "")
    .replace(`"wind"`, `"splits": ["0.3\tmi", "1200yd"], "wind"`)
    .replace(`"2 km"`, `"2000.0\nm"`)
  entered = meet_file.read(text)
  for candidate in candidates.list(entered) {
    expect_same_when_pasted(text, last_plan, present(entered, [candidate], 4, 2), 4, 2)
  }
}

test "the report is the pasted plan's, even with the largest seed" {
  text = short_meet([228, 228, 228, 276], scorers: 3)
  output = suggest(meet_file.read(text), Int.max_value(), 5, 10)
  expect_same_when_pasted(text, `{"name": "Own pace"}`, output, Int.max_value(), 5)
}

// Says which plan two pairs are taken for, if the file has two plans with these packs.
fn first_line_beside(packs: Str) -> Text {
  plans = ["First", "Second"].map(name => "\{\"name\": \"{name}\", \"packs\": [{packs}]}")
  text = short_meet([228, 232, 266, 270, 280], scorers: 4)
    .replace(`{"name": "Own pace"}`, plans.join(", "))
  chosen = [
    Candidate { runners: [4, 5], pacer: 4, until: meters(300) },
    Candidate { runners: [6, 7], pacer: 7, until: meters(600) },
  ]

  present(meet_file.read(text), chosen, 1, 1).lines()[0]
}

const front_pair = `{"runners": ["#2", "#1"], "pacer": "#1", "until": "0.3 km"}`
const back_pair = `{"runners": ["#4", "#3"], "until": "600m"}`

test "the first plan with the same packs is named, however they're written or ordered" {
  expect first_line_beside(each("{front_pair}, {back_pair}", "{back_pair}, {front_pair}"))
    == "The search chose a plan that you already have: First."
}

test "a plan with another runner, pacer or end, or with fewer packs, isn't the same" {
  packs = each(
    "",
    front_pair,
    "{front_pair.replace(`"#2"`, `"#5"`)}, {back_pair}",
    "{front_pair.replace(`"#2"`, `"#2", "#5"`)}, {back_pair}",
    "{front_pair.replace(`"pacer": "#1"`, `"pacer": "#2"`)}, {back_pair}",
    "{front_pair.replace("0.3 km", "300.001 m")}, {back_pair}",
  )

  expect first_line_beside(packs) == "Add this to your plans:"
}

test "a plan with more packs isn't the same, so no packs are just a plan without any" {
  expect present(meet_file.read(small_meet), [], 1, 2)
    == "The search chose a plan that you already have: Own pace.\n\n"
      + report.compare(meet_file.read(small_meet), 1, 2)
}

test "a plan with the chosen packs isn't the same if it rests someone" {
  entered = meet_file.read(small_meet)
  chosen: List<Candidate> = each([], [Candidate { runners: [3, 4], pacer: 4, until: meters(300) }])
  own = candidates.plan_of(entered, "Mine", chosen)
  resting = Plan { ..own, name: "Rest Cleo", rests: [5] }
  expect present(Meet { ..entered, plans: [resting] }, chosen, 1, 1)
    .starts_with("Add this to your plans:")
  expect present(Meet { ..entered, plans: [resting, own] }, chosen, 1, 1)
    .starts_with("The search chose a plan that you already have: Mine.")
}

test "a plan can be pasted whatever name the file accepts for a runner" (name: Text) {
  text = small_meet_with(`"Bea"`, json.quote("Bea{name}"))
  entered = meet_file.read(text) catch _ { return }
  output = present(entered, [candidates.list(entered)[1]], 1, 1)
  expect_same_when_pasted(text, last_plan, output, 1, 1)
}
