import ./helpers { short_meet, small_meet, small_meet_with }
import ./meet_file

// Such as "Ada Bea behind Bea to 1 mi".
fn described(text: Str) -> List<Text> {
  entered = meet_file.read(text)
  list(entered).map(candidate => {
    names = candidate.runners.map(id => entered.runners[id].name).join(" ")
    "{names} behind {entered.runners[candidate.pacer].name} to {candidate.until}"
  })
}

test "neighbors are tried with each as pacer, to each split and the finish, in the order for ties" {
  packs_to_try = [
    "Ada Bea behind Ada",
    "Ada Bea behind Bea",
    "Bea Cleo behind Bea",
    "Bea Cleo behind Cleo",
    "Ada Bea Cleo behind Ada",
    "Ada Bea Cleo behind Bea",
    "Ada Bea Cleo behind Cleo",
  ]

  expect described(small_meet)
    == packs_to_try.map(pack => "{pack} to 1 mi") + packs_to_try.map(pack => "{pack} to 2 km")
}

test "an end is tried once, spelled as in the splits table or as the profile's finish" {
  text = small_meet_with(`"wind"`, `"splits": ["2000 m", "1km", "500 m", "1000 m"], "wind"`)
  var ends = list(meet_file.read(text)).map(candidate => candidate.until.written)
  ends.dedup()
  expect ends == ["500 m", "1km", "2 km"]
}

test "a split is only tried as an end from 100 m, but a finish that's sooner still is" {
  text = small_meet_with(`"wind"`, `"splits": ["99.999 m", "100 m"], "wind"`)
  expect Set.of(list(meet_file.read(text)).map(candidate => candidate.until.written)).keys()
    == ["100 m", "2 km"]

  dash = short_meet([228, 232], scorers: 2).replace("300 m", "30 m").replace("600 m", "60 m")
  expect described(dash) == ["#1 #2 behind #1 to 60 m", "#1 #2 behind #2 to 60 m"]
}

test "runners are ranked fastest first, with equals in file order" {
  expect ranking(meet_file.read(small_meet_with("22:00", "19:00"))) == [5, 3, 4]
  expect ranking(meet_file.read(small_meet_with("22:00", "20:30"))) == [3, 4, 5]
}

test "the ranking is for this course, where a large reserve can make up for a slow pace" {
  sprinter = small_meet_with(`"5 km in 22:00"`, `"1600 m in 5:30", "5 km in 22:00"`)
  expect ranking(meet_file.read(sprinter)) == [3, 5, 4]
  expect ranking(meet_file.read(sprinter.replace(`"2 km"`, `"5 km"`))) == [3, 4, 5]
}

test "only as many as the scorers and displacers are kept, however many that is" {
  (rules, kept) = each(
    (`"scorers": 1, "displacers": 0`, 1),
    (`"scorers": 1, "displacers": 1`, 2),
    (`"scorers": 2, "displacers": 0`, 2),
    (`"scorers": 2, "displacers": 9223372036854775807`, 3),
  )

  text = small_meet_with(`"scorers": 2, "displacers": 1`, rules).replace("22:00", "19:00")
  expect ranking(meet_file.read(text)) == [5, 3, 4][..kept]
  expect described(text).is_empty() == (kept == 1)
}
