// The race command.

import server/scenarios { CommandResult }
import ../drafts {
  CourseDraft, MeetDraft, PointDraft, anonymous, flat_course, named, no_variation, north_wind, pack,
  plan, scored_by, small_meet, team,
}
import ../main { rows_of, xcplan }
import ./meets { ada_alone, ada_to_dara, long_climb, steady_dual, together_until }

const small_meet_sheet: Str = embed "../../test/small_meet_race.txt"
const three_way_tie: Str = embed "../../test/three_way_tie_race.txt"
const twins_sheet: Str = embed "../../test/twins_race.txt"
const rests_sheet: Str = embed "../../test/rests_race.txt"

fn ada_alone_in(time: Str) -> CommandResult {
  CommandResult {
    stdout: """
      Race 1 of seed 1: Own pace

      Place  Team   Score  Places
          1  North      1  1

      Finish  Points  Runner  Team   {"Time".pad_start(time.size)}
           1       1  Ada     North  {time}

      """,
  }
}

test "race prints the results under each plan" with scenarios {
  expect xcplan("race meet.json", small_meet) == CommandResult { stdout: small_meet_sheet }
  expect xcplan("race meet.json --number 2", small_meet).stdout.starts_with("Race 2 of seed 1")
}

test "a tie of three that head to head leaves level goes to the next tiebreak" with scenarios {
  draft = MeetDraft {
    course: flat_course("3 km"),
    scoring: scored_by(3, tiebreaks: ["head_to_head", "last_scorer"], places: "overall"),
    variation: no_variation,
    teams: [
      team("North", anonymous(["19:00", "21:40", "24:20"])),
      team("South", anonymous(["19:40", "22:20", "23:00"])),
      team("East", anonymous(["20:20", "21:00", "23:40"])),
      team("West", anonymous(["18:00"])),
    ],
  }

  expect xcplan("race meet.json --number 3 --seed 7", draft)
    == CommandResult { stdout: three_way_tie }
}

test "trials that are close in length may be at any pace" with scenarios {
  draft = ada_alone(flat_course("5 km"), ["1500 m in 5:30", "1600 m in 5:45", "5 km in 19:50"])
  expect xcplan("race meet.json", draft) == ada_alone_in("19:49.8")
}

test "a sprint is fitted beside a trial that's long enough" with scenarios {
  draft = ada_alone(flat_course("5 km"), ["400 m in 1:10", "1500 m in 5:25"])
  expect xcplan("race meet.json", draft) == ada_alone_in("18:56.3")
}

test "a trial as long as a short course is enough" with scenarios {
  draft = ada_alone(flat_course("1 km"), ["1000 m in 3:20"])
  expect xcplan("race meet.json", draft) == ada_alone_in("3:20.0")
}

test "a runner at her own pace lasts a long climb" with scenarios {
  draft = ada_alone(long_climb, ["1600 m in 5:41", "5 km in 20:05"])
  expect xcplan("race meet.json", draft) == ada_alone_in("21:02.4")
}

test "a watch's decimals are accepted" with scenarios {
  course = CourseDraft {
    profile: [
      PointDraft { at: "0 m", elevation: "100 m", heading: "N" },
      PointDraft { at: "1.24274238447467 mi", elevation: "102.4000015 m" },
      PointDraft { at: "3 km", elevation: "-0.30000000000000004 ft" },
    ],
  }

  draft = MeetDraft { ..ada_alone(course, ["5 km in 19:40"]), wind: north_wind("3.4000000954 m/s") }
  expect xcplan("race meet.json", draft) == ada_alone_in("11:34.1")
}

test "a pack of 100 m is raced" with scenarios {
  expect rows_of(xcplan("race meet.json", together_until("100 m")))[6..]
    == ["1 1 Ada North 7:22.5", "2 - Bea North 7:37.0"]
}

test "a pack with twins in it races the same when it's listed backward" with scenarios {
  draft = steady_dual(named([("Ada", "20:10"), ("Bea", "20:10"), ("Cleo", "20:45")]), [
    plan("Listed", [pack("1 mi", ["Ada", "Bea", "Cleo"])]),
    plan("Backward", [pack("1 mi", ["Cleo", "Bea", "Ada"])]),
  ])

  expect xcplan("race meet.json", draft) == CommandResult { stdout: twins_sheet }
}

test "race leaves a rested runner off that plan's sheet" with scenarios {
  draft = steady_dual(ada_to_dara, [plan("Everyone", rests: []), plan("Rest Ada", rests: ["ada"])])
  expect xcplan("race meet.json", draft) == CommandResult { stdout: rests_sheet }
}
