import ./drafts { MeetDraft, scored_by, short_meet, small_meet }

// Such as "Ada Bea behind Bea to 1 mi".
fn described(draft: MeetDraft) -> List<Text> {
  entered = draft.read()
  list(entered).map(candidate => {
    names = candidate.runners.map(id => entered.runners[id].name).join(" ")
    "{names} behind {entered.runners[candidate.pacer].name} to {candidate.until}"
  })
}

test "neighbors are tried with each as pacer, to each split and the finish, in the order for ties" {
  packs_to_try = [
    "Ada Bea behind Ada",
    "Ada Bea behind Bea",
    "Bea Cleo behind Bea",
    "Bea Cleo behind Cleo",
    "Ada Bea Cleo behind Ada",
    "Ada Bea Cleo behind Bea",
    "Ada Bea Cleo behind Cleo",
  ]

  expect described(small_meet)
    == packs_to_try.map(pack => "{pack} to 1 mi") + packs_to_try.map(pack => "{pack} to 2 km")
}

test "an end is tried once, spelled as in the splits table or as the profile's finish" {
  draft = small_meet.with_splits(["2000 m", "1km", "500 m", "1000 m"])
  var ends = list(draft.read()).map(candidate => candidate.until.written)
  ends.dedup()
  expect ends == ["500 m", "1km", "2 km"]
}

test "a split is only tried as an end from 100 m, but a finish that's sooner still is" {
  draft = small_meet.with_splits(["99.999 m", "100 m"])
  expect Set.of(list(draft.read()).map(candidate => candidate.until.written)).keys()
    == ["100 m", "2 km"]

  dash =
    short_meet([228, 232], scorers: 2).with_points_at(["0 m", "30 m", "60 m"]).with_splits(["30 m"])
  expect described(dash) == ["#1 #2 behind #1 to 60 m", "#1 #2 behind #2 to 60 m"]
}

test "runners are ranked fastest first, with equals in file order" {
  expect ranking(small_meet.with_trials("Cleo of Reds", ["5 km in 19:00"]).read()) == [5, 3, 4]
  expect ranking(small_meet.with_trials("Cleo of Reds", ["5 km in 20:30"]).read()) == [3, 4, 5]
}

test "the ranking is for this course, where a large reserve can make up for a slow pace" {
  sprinter = small_meet.with_trials("Cleo of Reds", ["1600 m in 5:30", "5 km in 22:00"])
  expect ranking(sprinter.read()) == [3, 5, 4]
  expect ranking(sprinter.with_points_at(["0 m", "1 km", "5 km"]).read()) == [3, 4, 5]
}

test "only as many as the scorers and displacers are kept, however many that is" {
  (scorers, displacers, kept) = each((1, 0, 1), (1, 1, 2), (2, 0, 2), (2, Int.max_value(), 3))
  draft = MeetDraft {
    ..small_meet.with_trials("Cleo of Reds", ["5 km in 19:00"]),
    scoring: scored_by(scorers, displacers),
  }

  expect ranking(draft.read()) == [5, 3, 4][..kept]
  expect described(draft).is_empty() == (kept == 1)
}
