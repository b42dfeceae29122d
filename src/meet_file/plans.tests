import ../drafts {
  MeetDraft, PackDraft, anonymous, flat_course, own_pace, pack, plan, scored_by, small_meet,
  small_meet_packing, team,
}

const whole_team = pack("1 km")

fn packs_of(draft: MeetDraft) -> List<Pack> { draft.read().plans[1].packs }

test "a pack is the whole team at its slowest runner's pace, unless the plan says otherwise" {
  expect packs_of(small_meet_packing([whole_team]))
    == [Pack { members: [3, 4, 5], pacer: 5, strongest: 3, until: 1_000_000 }]
  expect packs_of(small_meet_packing([pack("2 km", ["cleo", "Bea"], pacer: "Bea")]))
    == [Pack { members: [4, 5], pacer: 4, strongest: 4, until: 2_000_000 }]
}

test "of equals, the earlier in the team takes the wind and the later paces, however they're listed" {
  var listed: List<Text> = ["Ada", "Bea", "Cleo"]
  listed.swap(0, each(0..3))
  listed.swap(1, each(1..3))
  triplets = small_meet_packing([pack("1 km", listed)])
    .with_trials("Ada of Reds", ["5 km in 20:30"])
    .with_trials("Cleo of Reds", ["5 km in 20:30"])
  expect packs_of(triplets)
    == [Pack { members: [3, 4, 5], pacer: 5, strongest: 3, until: 1_000_000 }]
}

test "every plan and every pack is read, in order" {
  pairs = [pack("1 km", ["Ada", "Bea"]), pack("500 m", ["#3", "#4"]), pack("2 km", ["#5", "Cleo"])]
  var draft = small_meet.with_plans([own_pace, plan("Again"), plan("Pack", pairs[..])])
  edit ours = draft.teams[1].runners
  ours = ours[..2] + anonymous(["23:00", "23:10", "23:20"]) + ours[2..]
  plans = draft.read().plans
  expect plans.map(read => read.name) == ["Own pace", "Again", "Pack"]
  expect plans[2].packs.map(pair => pair.members) == [[3, 4], [5, 6], [7, 8]]
  expect plans[2].packs.map(pair => pair.until) == [1_000_000, 500_000, 2_000_000]
}

test "mistakes in the list of plans" {
  expect small_meet.with_plans([plan("Pack"), plan("Pack", [whole_team])]).complaint()
    == "Pack appears twice in the plans"
  expect small_meet.with_plans([]).complaint() == "there has to be at least one plan"
}

test "mistakes in the packs" {
  expect small_meet_packing([pack(each("0 m", "2 mi"))])
    .complaint()
    .contains("no later than the finish at 2 km")
  expect small_meet_packing([pack("1 km", ["Ada", "#1"])]).complaint()
    == `plan "Pack" names #1, who isn't in Reds`
  expect small_meet_packing([pack("1 km", ["Ada"])]).complaint()
    == `a pack in plan "Pack" needs at least two runners`
  expect small_meet_packing([pack("1 km", ["Ada", "Bea"], pacer: "Cleo")]).complaint()
    == `Cleo paces a pack in plan "Pack" that she isn't in`
  expect small_meet_packing([whole_team, whole_team]).complaint()
    == `Ada appears twice in the packs of plan "Pack"`
}

type Meters = Decimal(3)

// These are in millimeters, on and around the limit.
const short_lengths = [1, 1000, 50_000, 99_999, 100_000, 100_001, 150_000]

test "a pack is refused as too short just when it ends before 100 m, and not at the finish" {
  (until, finish) = (each(short_lengths), each(short_lengths))
  complained = MeetDraft {
    course: flat_course("{Meters.units(finish)} m"),
    scoring: scored_by(1),
    teams: [team("North", anonymous(["20:00", "21:00"]))],
    plans: [plan("Brief", [pack("{Meters.units(until)} m")])],
  }.complaint()

  is_short = until < 100_000 and until != finish
  expect (complained.contains(`"Brief"`) and complained.contains("at least 100 m")) == is_short
  expect (complained == "accepted") == (not is_short and until <= finish)
}

test "rests are matched as in packs, and kept in the team's order" {
  expect small_meet_packing([], rests: ["CLEO", " ada"]).read().plans.map(read => read.rests)
    == [[], [3, 5]]
  expect small_meet_packing([whole_team], rests: []).read().plans == small_meet.read().plans
}

test "a pack that lists no runners is those who start, behind the slowest of them" {
  expect packs_of(small_meet_packing([whole_team], rests: ["Cleo"]))
    == [Pack { members: [3, 4], pacer: 4, strongest: 3, until: 1_000_000 }]
  expect packs_of(small_meet_packing([whole_team], rests: ["Ada"]))
    == [Pack { members: [4, 5], pacer: 5, strongest: 4, until: 1_000_000 }]
}

test "mistakes in the rests" {
  expect small_meet_packing([whole_team], rests: ["#1"]).complaint()
    == `plan "Pack" names #1, who isn't in Reds`
  expect small_meet_packing([whole_team], rests: ["Bea", "Ada", "BEA"]).complaint()
    == `Bea appears twice in the rests of plan "Pack"`

  too_many: List<Text> = each(["Ada", "Bea"], ["Ada", "Bea", "Cleo"])
  expect small_meet_packing([whole_team], rests: too_many).complaint()
    == `a pack in plan "Pack" needs at least two runners`
}

test "a rested runner can't be named in a pack, even just as its pacer" {
  naming_cleo = each(
    pack("1 km", ["Ada", "Bea", "cleo"]),
    pack("1 km", ["Cleo"]),
    pack("1 km", pacer: "Cleo"),
    pack("1 km", ["Ada", "Bea"], pacer: "Cleo"),
  )

  expect small_meet_packing([naming_cleo], rests: ["Cleo"]).complaint()
    == `plan "Pack" rests Cleo, but names her in a pack`
}
