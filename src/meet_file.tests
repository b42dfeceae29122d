import ./days { Variation }
import ./drafts { MeetDraft, NarrowDraft, own_pace, pack, plan }
import ./helpers { small_meet, small_meet_with }
import ./mistake { Mistake }
import ./packs { Pack }
import ./scoring { Numbering, Rules, Tiebreak }

const whole_team_pack = `{"until": "1 km"}`

test "runners are numbered through the teams, and the anonymous by position" {
  meet = read(small_meet)
  expect meet.runners.map(runner => runner.name) == ["#1", "#2", "#3", "Ada", "Bea", "Cleo", "#1"]
  expect meet.our_runners() == [3, 4, 5]
}

test "each runner keeps her own team and trials" {
  meet = read(small_meet)
  expect meet.teams == ["Blues", "Reds", "Greens"] and meet.our_team == 1
  expect meet.runners.map(runner => runner.team) == [0, 0, 0, 1, 1, 1, 2]

  // With one trial of 5 km, that's 4800 m over its time. Ada's two are 3400 m and 830 s apart.
  expect meet.setup.usual.map(usual => usual.sustainable)
    == [4034, 3934, 3810, 4096, 3902, 3636, 4571]
}

test "any scoring rules read back as they were written" (
  extra_scorers: u8,
  displacers: u8,
  tiebreaks: List<Tiebreak>,
  places: Numbering,
) {
  scorers = 1 + Int(extra_scorers)
  names = tiebreaks.map(tiebreak => "\"{tiebreak.name}\"").join(", ")
  text = small_meet_with(
    `"scorers": 2, "displacers": 1, "tiebreaks": ["next_runner"]`,
    """
      "scorers": {scorers}, "displacers": {displacers},
      "tiebreaks": [{names}], "places": "{places.name}"
      """,
  )

  expect read(text).rules == Rules { scorers, displacers, tiebreaks, places }
}

fn variation_with(settings: Str) -> Variation {
  read(small_meet_with(`"wind"`, "\"variation\": {settings}, \"wind\"")).variation
}

test "the variation is the file's, and what's left out has its default" {
  expect variation_with(`{"speed_percent": 3.25, "reserve_percent": 7}`)
    == Variation { speed_percent: 3.25, reserve_percent: 7 }
  expect variation_with(`{"speed_percent": 0}`)
    == Variation { speed_percent: 0, reserve_percent: 10 }
  expect read(small_meet).variation == Variation { speed_percent: 2, reserve_percent: 10 }
  expect read(small_meet).rules.places is :team
}

test "a pack is the whole team at its slowest runner's pace, unless the plan says otherwise" {
  expect read(small_meet).plans[1].packs
    == [Pack { members: [3, 4, 5], pacer: 5, strongest: 3, until: 1_000_000 }]
  chosen = small_meet_with(
    whole_team_pack,
    `{"runners": ["cleo", "Bea"], "pacer": "Bea", "until": "2 km"}`,
  )
  expect read(chosen).plans[1].packs
    == [Pack { members: [4, 5], pacer: 4, strongest: 4, until: 2_000_000 }]
}

test "of equals, the earlier in the team takes the wind and the later paces, however they're listed" {
  var names: List<Text> = [`"Ada"`, `"Bea"`, `"Cleo"`]
  names.swap(0, each(0..3))
  names.swap(1, each(1..3))
  triplets = small_meet_with(`"1600 m in 5:40", "5 km in 19:30"`, `"5 km in 20:30"`)
    .replace("22:00", "20:30")
    .replace(whole_team_pack, "\{\"runners\": [{names.join(", ")}], \"until\": \"1 km\"}")
  expect read(triplets).plans[1].packs
    == [Pack { members: [3, 4, 5], pacer: 5, strongest: 3, until: 1_000_000 }]
}

test "every plan and every pack is read, in order" {
  text = small_meet
    .replace(
      `{"name": "Cleo",`,
      `{"trials": ["5 km in 23:00"]}, {"trials": ["5 km in 23:10"]}, {"trials": ["5 km in 23:20"]}, {"name": "Cleo",`,
    )
    .replace(
      whole_team_pack,
      `{"runners": ["Ada", "Bea"], "until": "1 km"}, {"runners": ["#3", "#4"], "until": "500 m"}, {"runners": ["#5", "Cleo"], "until": "2 km"}`,
    )
    .replace(`{"name": "Own pace"}`, `{"name": "Own pace"}, {"name": "Again"}`)
  plans = read(text).plans
  expect plans.map(plan => plan.name) == ["Own pace", "Again", "Pack"]
  expect plans[2].packs.map(pack => pack.members) == [[3, 4], [5, 6], [7, 8]]
  expect plans[2].packs.map(pack => pack.until) == [1_000_000, 500_000, 2_000_000]
}

test "our team is found whatever its case, and the unit is the file's" {
  meet = read(small_meet_with(`"our_team": "Reds"`, `"our_team": "REDS", "unit": "km"`))
  expect meet.our_team == 1 and meet.unit is :km
}

fn splits_with(settings: Str) -> List<Text> {
  read(small_meet_with(`"wind"`, "{settings} \"wind\"")).splits.map(split => split.written)
}

test "splits are at each whole unit, or else where the file says, in order" {
  expect splits_with("") == ["1 mi"]
  expect splits_with(`"unit": "km",`) == ["1 km"]
  expect splits_with(`"splits": ["1 mi", "2 km", "400 m", "0.4 km"],`) == ["400 m", "1 mi"]
  expect splits_with(`"splits": ["2 mi"],`) fails Mistake { .. }
}

fn complaint_about(text: Str) -> Text {
  _ = read(text) catch mistake { return mistake.message }
  "accepted"
}

fn complaint(piece: Str, replacement: Str) -> Text {
  complaint_about(small_meet_with(piece, replacement))
}

test "a bad value or a misspelled field is given with its line" {
  expect complaint(`"300 m"`, `"300"`)
    .starts_with(`line 9: "course.narrows[0].from": must be a length`)
  expect complaint(`"wind"`, `"wnd"`) == "line 11: wnd isn't allowed here. Did you mean wind?"
  expect complaint(`"scorers": 2`, `"scorers": 0`)
    == `line 12: "scoring.scorers": must be at least 1`
  expect complaint(`"scorers": 2,`, "") == `line 12: "scoring.scorers": is needed`
  expect complaint(`"next_runner"`, `"coin"`).contains("must be next_runner, last_scorer")
  expect complaint(`"Bea"`, `"B\u001bea"`).ends_with("must be a name on one line")
  expect complaint(`"8 mph",`, `"8 mph"`)
    == "must be JSON, but has a syntax error at line 11, column 29"
}

test "mistakes in the course and the teams" {
  expect complaint(`"400 m"`, `"200 m"`) == "a narrow stretch can't run from 300 m to 200 m"
  expect complaint(`"400 m"`, `"3 km"`).starts_with("a narrow stretch ends at 3 km, but")
  expect complaint(`"Greens"`, `"reds"`) == "reds appears twice in the teams"
  expect complaint(`"Bea"`, `"Ada"`) == "Ada appears twice in Reds"
  expect complaint(`"our_team": "Reds"`, `"our_team": "Golds"`)
    == "our_team is Golds, which isn't one of the teams"
  expect complaint(`["5 km in 20:20"]`, "[]") == "#2 of Blues needs at least one time trial"
  expect complaint(`"name": "Reds",`, `"name": "Reds", "runners": []}, {"name": "Golds",`)
    == "Reds has no runners to plan for"
}

// The small meet has a runner with this one trial on each team.
table Entrant | trial: Str        | called: Str {
  rival       | `"5 km in 20:20"` | "#2 of Blues"
  ours        | `"5 km in 20:30"` | "Bea of Reds"
  unscored    | `"5 km in 17:30"` | "#1 of Greens"
}

type Laps = Int where 4 <= it <= 12  // of 400 m
type LapSeconds = Int where 90 <= it <= 99

test "a much longer trial that's no slower is refused, wherever it comes among her trials" (
  entrant: Entrant,
  runs: List<(Laps, LapSeconds)>,
) {
  written = runs.map(((laps, lap)) => "\"{laps * 400} m in {units.clock(laps * lap * 1000)}\"")
  if runs.any(long => runs.any(short => F64(long.0) / F64(short.0) >= 1.5 and long.1 <= short.1)) {
    expect complaint(entrant.trial, written.join(", "))
      .starts_with("{entrant.called} has a longer trial at a pace as fast as a shorter one")
  }
}

type Hundreds = Int where 3 <= it <= 18  // of meters
type Finish = Int where 11 <= it <= 20   // in hundreds of meters, past the small meet's turn
type Runs = List<Hundreds> where it.size > 0

test "a runner is refused just when she has run neither 1500 m nor the course's length" (
  entrant: Entrant,
  finish: Finish,
  runs: Runs,
) {
  // These are all true times for 4 m/s and a reserve of 100 m.
  written = runs.map(run => "\"{run * 100} m in {units.clock((run - 1) * 25_000)}\"")
  text = small_meet_with(entrant.trial, written.join(", ")).replace("2 km", "{finish * 100} m")
  expect complaint_about(text)
    == if runs.any(run => run >= 15 or run >= finish) {
      "accepted"
    } else {
      "{entrant.called} needs a trial of at least {min(finish, 15) * 100} m"
    }
}

fn complaint_on_course(length: Str, trial: Str) -> Text {
  complaint_about(
    small_meet_with("5 km in 20:30", trial).replace(`"1 km"`, `"500 m"`).replace("2 km", length)
  )
}

test "a trial's length counts to the millimeter, and a short course is named as it was written" {
  needs = "Bea of Reds needs a trial of at least"
  length = each("2 km", "1.5 km")
  expect complaint_on_course(length, "1.5 km in 5:30") == "accepted"
  expect complaint_on_course(length, "1499.999 m in 5:30") == "{needs} 1500 m"
  expect complaint_on_course("0.5 mi", "880 yd in 2:40") == "accepted"
  expect complaint_on_course("0.5 mi", "804.671 m in 2:40") == "{needs} 0.5 mi"
}

test "a sprint that's too short to fit at all is refused for its length" {
  expect complaint("5 km in 20:30", "100 m in 0:14")
    == "Bea of Reds needs a trial of at least 1500 m"
}

test "mistakes at the edge of what's allowed" {
  expect complaint(`"300 m"`, `"-1 m"`) == "a narrow stretch can't run from -1 m to 400 m"
  expect complaint(`"300 m"`, `"400 m"`) == "a narrow stretch can't run from 400 m to 400 m"
  expect complaint(`"at": "0 m"`, `"at": "-1 m"`).starts_with("the profile needs a first point")
  expect complaint(`"abreast": 1`, `"abreast": 0`).ends_with("must be at least 1")
  expect complaint(`"displacers": 1`, `"displacers": -1`).ends_with("must be at least 0")
  expect complaint(`"Bea"`, `" "`).ends_with("must be a name on one line")
  expect variation_with(
    each(`{"speed_percent": 10.01}`, `{"reserve_percent": 30.01}`)
  ) fails Mistake { .. }
}

test "a rule that's misspelled or given twice is refused" {
  expect complaint(`"scorers": 2`, `"scorers": 2, "scorers": 3`).ends_with("appears twice")
  expect complaint(`"scorers": 2`, `"scorers": 2, "place": "overall"`)
    .ends_with("Did you mean places?")
  expect complaint(`"scorers": 2`, `"scorers": 2, "places": "all"`)
    .ends_with("must be team or overall")
}

test "mistakes in the plans" {
  expect complaint(`"Own pace"`, `"Pack"`) == "Pack appears twice in the plans"
  expect complaint(`{"name": "Own pace"}, {"name": "Pack", "packs": [{"until": "1 km"}]}`, "")
    == "there has to be at least one plan"
  expect complaint(whole_team_pack, each(`{"until": "0 m"}`, `{"until": "2 mi"}`))
    .contains("no later than the finish at 2 km")
  expect complaint(whole_team_pack, `{"runners": ["Ada", "#1"], "until": "1 km"}`)
    == `plan "Pack" names #1, who isn't in Reds`
  expect complaint(whole_team_pack, `{"runners": ["Ada"], "until": "1 km"}`)
    == `a pack in plan "Pack" needs at least two runners`
  expect complaint(whole_team_pack, `{"runners": ["Ada", "Bea"], "pacer": "Cleo", "until": "1 km"}`)
    == `Cleo paces a pack in plan "Pack" that she isn't in`
  expect complaint(whole_team_pack, "{whole_team_pack}, {whole_team_pack}")
    == `Ada appears twice in the packs of plan "Pack"`
}

// The small meet, in which the plan called Pack has these rests and this pack.
fn resting(rests: Str, pack: Str = whole_team_pack) -> Text {
  small_meet_with("\"packs\": [{whole_team_pack}]", "\"rests\": [{rests}], \"packs\": [{pack}]")
}

test "rests are matched as in packs, and kept in the team's order" {
  expect read(resting(`"CLEO", " ada"`, "")).plans.map(plan => plan.rests) == [[], [3, 5]]
  expect read(resting("")).plans == read(small_meet).plans
}

test "a pack that lists no runners is those who start, behind the slowest of them" {
  expect read(resting(`"Cleo"`)).plans[1].packs
    == [Pack { members: [3, 4], pacer: 4, strongest: 3, until: 1_000_000 }]
  expect read(resting(`"Ada"`)).plans[1].packs
    == [Pack { members: [4, 5], pacer: 5, strongest: 4, until: 1_000_000 }]
}

test "mistakes in the rests" {
  expect complaint_about(resting(`"#1"`)) == `plan "Pack" names #1, who isn't in Reds`
  expect complaint_about(resting(`"Bea", "Ada", "BEA"`))
    == `Bea appears twice in the rests of plan "Pack"`
  expect complaint_about(resting(each(`"Ada", "Bea"`, `"Ada", "Bea", "Cleo"`)))
    == `a pack in plan "Pack" needs at least two runners`
}

test "a rested runner can't be named in a pack, even just as its pacer" {
  pack = each(
    `{"runners": ["Ada", "Bea", "cleo"], "until": "1 km"}`,
    `{"runners": ["Cleo"], "until": "1 km"}`,
    `{"pacer": "Cleo", "until": "1 km"}`,
    `{"runners": ["Ada", "Bea"], "pacer": "Cleo", "until": "1 km"}`,
  )

  expect complaint_about(resting(`"Cleo"`, pack))
    == `plan "Pack" rests Cleo, but names her in a pack`
}

type Meters = Decimal(3)

// These are in millimeters, on and around the limit.
const short_lengths = [1, 1000, 50_000, 99_999, 100_000, 100_001, 150_000]

test "a pack is refused as too short just when it ends before 100 m, and not at the finish" {
  (until, finish) = (each(short_lengths), each(short_lengths))
  (end, line) = (Meters.units(until), Meters.units(finish))
  complained = complaint_about("""
    \{"our_team": "A", "scoring": \{"scorers": 1, "displacers": 0, "tiebreaks": []},
    "course": \{"profile": [\{"at": "0 m", "elevation": "0 m"}, \{"at": "{line} m", "elevation": "0 m"}]},
    "teams": [\{"name": "A", "runners": [\{"trials": ["5 km in 20:00"]}, \{"trials": ["5 km in 21:00"]}]}],
    "plans": [\{"name": "Brief", "packs": [\{"until": "{end} m"}]}]}
    """)
  is_short = until < 100_000 and until != finish
  expect (complained.contains(`"Brief"`) and complained.contains("at least 100 m")) == is_short
  expect (complained == "accepted") == (not is_short and until <= finish)
}

// One mistake of each kind in the small meet, in the order that they're reported.
table Slip           | complaint: Str {
  bad_unit           | `line 1: "unit"`
  steep_slope        | "the slope from 0 m to 1 km"
  backward_narrow    | "a narrow stretch can't run"
  team_twice         | "Blues appears twice in the teams"
  unknown_team       | "our_team is Golds"
  sprint_in_second   | "Cleo of Reds needs a trial of at least 1500 m"
  sprint_in_last     | "#1 of Greens needs a trial of at least 1500 m"
  unfit_in_first     | "#2 of Blues has a longer trial"
  untried_in_first   | "#3 of Blues needs at least one time trial"
  name_in_first      | "#2 appears twice in Blues"
  untried_in_second  | "Bea of Reds needs at least one time trial"
  plan_twice         | "Own pace appears twice in the plans"
  split_past_finish  | "there's a split at 3 km"
  rest_of_a_stranger | `plan "Pack" names Zoe`
  pack_of_a_meter    | `a pack in plan "Pack" ends at 1 m`
}

fn Slip.make(self, edit draft: MeetDraft) {
  match self {
    :bad_unit => draft.unit = "furlong"
    :steep_slope => draft.course.profile[1].elevation = "600 m"
    :backward_narrow => draft.course.narrows = [NarrowDraft { from: "9 m", to: "5 m", abreast: 1 }]
    :team_twice => draft.teams.push(draft.teams[0])
    :unknown_team => draft.our_team = "Golds"
    :sprint_in_second => draft.teams[1].runners[2].trials = ["400 m in 1:10"]
    :sprint_in_last => draft.teams[2].runners[0].trials = ["400 m in 1:10"]
    :unfit_in_first => draft.teams[0].runners[1].trials = ["1600 m in 7:00", "5 km in 19:00"]
    :untried_in_first => draft.teams[0].runners[2].trials = []
    :name_in_first => draft.teams[0].runners[0].name = "#2"
    :untried_in_second => draft.teams[1].runners[1].trials = []
    :plan_twice => draft.plans.push(own_pace)
    :split_past_finish => draft.splits = ["3 km"]
    :rest_of_a_stranger => draft.plans[1].rests = ["Zoe"]
    :pack_of_a_meter => draft.plans[1].packs = [pack("1 m")]
  }
}

test "of any two mistakes, the one that's earlier in the order is reported" {
  for at, earlier in Slip.all {
    for later in Slip.all[at..] {
      var draft = drafts.small_meet
      earlier.make(edit draft)
      later.make(edit draft)
      expect draft.complaint().starts_with(earlier.complaint)
    }
  }
}
