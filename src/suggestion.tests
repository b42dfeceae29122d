import ./drafts { MeetDraft, PackDraft, own_pace, pack, plan, short_meet, small_meet }
import ./helpers { meters }
import ./meet_file
import ./packs { Plan }

test "the name is the first that's free, whatever the case" {
  (taken, free) = each(
    (["Suggested 2"][..], "Suggested"),
    ([" SUGGESTED "][..], "Suggested 2"),
    (["suggested 2", "Suggested 4", "Suggested"][..], "Suggested 3"),
  )

  expect free_name(small_meet.with_plans([own_pace] + taken.map(name => plan(name))).read()) == free
}

// Pastes the plan in the output after the meet's last, and expects the rest to be its report.
fn expect_same_when_pasted(draft: MeetDraft, output: Str, seed: Int, races: Int) {
  line = output.lines()[1]
  pasted = meet_file.read(draft.written_with(line))
  expect output == "Add this to your plans:\n{line}\n\n{report.compare(pasted, seed, races)}"
}

test "every candidate can be pasted, however the runners and the ends are spelled" {
  draft = small_meet
    .with_name("Ada of Reds", `A "da" \`)
    .with_name("Bea of Reds", " Béa 🏃 ")
    .with_name("Cleo of Reds", none)
    .with_splits(["0.3\tmi", "1200yd"])
    .with_points_at(["0 m", "1 km", "2000.0\nm"])
  entered = draft.read()
  for candidate in candidates.list(entered) {
    expect_same_when_pasted(draft, present(entered, [candidate], 4, 2), 4, 2)
  }
}

test "the report is the pasted plan's, even with the largest seed" {
  draft = short_meet([228, 228, 228, 276], scorers: 3)
  output = suggest(draft.read(), Int.max_value(), 5, 10)
  expect_same_when_pasted(draft, output, Int.max_value(), 5)
}

// Says which plan two pairs are taken for, if the file has two plans with these packs.
fn first_line_beside(packs: List<PackDraft>) -> Text {
  draft = short_meet([228, 232, 266, 270, 280], scorers: 4)
    .with_plans([plan("First", packs), plan("Second", packs)])
  chosen = [
    Candidate { runners: [4, 5], pacer: 4, until: meters(300) },
    Candidate { runners: [6, 7], pacer: 7, until: meters(600) },
  ]

  present(draft.read(), chosen, 1, 1).lines()[0]
}

const front_pair = pack("0.3 km", ["#2", "#1"], pacer: "#1")
const back_pair = pack("600m", ["#4", "#3"])

test "the first plan with the same packs is named, however they're written or ordered" {
  expect first_line_beside(each([front_pair, back_pair], [back_pair, front_pair]))
    == "The search chose a plan that you already have: First."
}

test "a plan with another runner, pacer or end, or with fewer packs, isn't the same" {
  packs: List<PackDraft> = each(
    [],
    [front_pair],
    [PackDraft { ..front_pair, runners: ["#5", "#1"] }, back_pair],
    [PackDraft { ..front_pair, runners: ["#2", "#5", "#1"] }, back_pair],
    [PackDraft { ..front_pair, pacer: "#2" }, back_pair],
    [PackDraft { ..front_pair, until: "300.001 m" }, back_pair],
  )

  expect first_line_beside(packs) == "Add this to your plans:"
}

test "a plan with more packs isn't the same, so no packs are just a plan without any" {
  expect present(small_meet.read(), [], 1, 2)
    == "The search chose a plan that you already have: Own pace.\n\n"
      + report.compare(small_meet.read(), 1, 2)
}

test "a plan with the chosen packs isn't the same if it rests someone" {
  entered = small_meet.read()
  chosen: List<Candidate> = each([], [Candidate { runners: [3, 4], pacer: 4, until: meters(300) }])
  own = candidates.plan_of(entered, "Mine", chosen)
  resting = Plan { ..own, name: "Rest Cleo", rests: [5] }
  expect present(Meet { ..entered, plans: [resting] }, chosen, 1, 1)
    .starts_with("Add this to your plans:")
  expect present(Meet { ..entered, plans: [resting, own] }, chosen, 1, 1)
    .starts_with("The search chose a plan that you already have: Mine.")
}

test "a plan can be pasted whatever name the file accepts for a runner" (name: Text) {
  draft = small_meet.with_name("Bea of Reds", "Bea{name}")
  entered = draft.read() catch _ { return }
  output = present(entered, [candidates.list(entered)[1]], 1, 1)
  expect_same_when_pasted(draft, output, 1, 1)
}
