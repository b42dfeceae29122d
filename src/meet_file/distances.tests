import ../drafts { MeetDraft, small_meet }

fn splits_of(draft: MeetDraft) -> List<Text> { draft.read().splits.map(split => split.written) }

test "splits are at each whole unit, or else where the file says, in order" {
  expect splits_of(small_meet) == ["1 mi"]
  expect splits_of(MeetDraft { ..small_meet, unit: "km" }) == ["1 km"]
  expect splits_of(small_meet.with_splits(["1 mi", "2 km", "400 m", "0.4 km"])) == ["400 m", "1 mi"]
  expect splits_of(small_meet.with_splits(["2 mi"])) fails Mistake { .. }
}

test "a narrow stretch has to run forward, from the start or later" {
  (from, to) = each(("300 m", "200 m"), ("-1 m", "400 m"), ("400 m", "400 m"))
  expect small_meet.with_narrow(from, to, 1).complaint()
    == "a narrow stretch can't run from {from} to {to}"
}

test "a narrow stretch has to end by the finish" {
  expect small_meet.with_narrow("300 m", "3 km", 1)
    .complaint()
    .starts_with("a narrow stretch ends at 3 km, but")
}

test "the profile can't begin before the start" {
  expect small_meet.with_points_at(["-1 m", "1 km", "2 km"])
    .complaint()
    .starts_with("the profile needs a first point")
}
