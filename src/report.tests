import ./drafts {
  MeetDraft, VariationDraft, anonymous, flat_course, north_wind, own_pace, pack, plan, scored_by,
  small_meet, small_meet_packing, team,
}
import ./helpers { no_score, tally_of, thirty }

test "the usual range leaves out the best and worst tenth" {
  expect usual_range(tally_of([99, 20, 21, 22, 23, 24, 25, 26, 27, 15])) == "20-27"
  expect usual_range(tally_of([40])) == "40-40"
}

test "of three plans, each is set against the first, and the lead is over the runner-up" {
  entered = small_meet.with_plans([own_pace, plan("Other"), plan("Pack")]).read()
  tallies = [thirty(30, 60), thirty(20, 50), thirty(23, 53)]
  expect score_table(entered, tallies, 30).count("better in 100%, worse in 0%") == 2
  expect verdict.line(entered, tallies, 30)
    == "Other scores best, 3.00 points lower than Pack on average.\n"
}

type Handful = Int where 1 <= it < 30

test "no report of a handful of races ranks the plans, however far apart they are" (
  races: Handful,
  seed: Int,
  is_reckless: Bool,
) {
  packed = if is_reckless { pack("2 km", pacer: "Ada") } else { pack("1 km") }
  text = compare(small_meet_packing([packed]).read(), seed, races)
  expect text.lines().filter(line => line.contains("best"))
    == ["Too few races to name a best plan: run at least 30."]
}

test "an incomplete team is told why it has no score" {
  text = compare(small_meet.with_scorers(4).read(), 1, 3)
  expect text.contains("Reds has 3 runners and needs 4 to score") and not text.contains("Wins")
  expect not text.contains("Too few races")
}

type Edge =
  | gale
  | cliff
  | all_single_file
  | pack_to_the_line
  | briefest_pack
  | walker
  | flier
  | tiny_reserve
  | huge_reserve
  | wild_days
  | empty_team
  | endless_displacers
  | split_at_the_gun

// Gives the small meet one extreme setting.
fn Edge.apply(self, edit draft: MeetDraft) {
  match self {
    :gale => draft.wind = north_wind("20 m/s")
    :cliff => draft.course.profile[1].elevation = "-500 m"
    :all_single_file => draft = draft.with_narrow("0 m", "2 km", 1)
    :pack_to_the_line => draft.plans[1].packs = [pack("2 km", pacer: "Ada")]
    :briefest_pack => draft.plans[0] = plan("Brief", [pack("100 m")])
    :walker => draft = draft.with_trials("Cleo of Reds", ["1600 m in 46:40"])
    :flier => draft = draft.with_trials("#1 of Greens", ["6.7 km in 16:40"])
    :tiny_reserve => draft = draft.with_trials("Bea of Reds", ["1601 m in 6:40", "3201 m in 13:20"])
    :huge_reserve =>
      draft = draft.with_trials("#1 of Blues", ["600 km in 1538:00", "1000 km in 9000:00"])
    :wild_days => draft.variation = VariationDraft { speed_percent: 10, reserve_percent: 30 }
    :empty_team => draft.teams.insert(0, team("Golds", []))
    :endless_displacers => draft.scoring.displacers = Int.max_value()
    :split_at_the_gun => draft.splits = ["0.001 m"]
  }
}

test "any mix of extreme settings gives a report" (edges: List<Edge>, seed: Int) {
  var draft = small_meet
  for edge in Set.of(edges) { edge.apply(edit draft) }
  expect compare(draft.read(), seed, 2).contains("Target splits: Pack")
}

test "each extreme setting applies to the meet" {
  var draft = small_meet
  each(Edge.all).apply(edit draft)
  expect draft != small_meet and compare(draft.read(), 1, 2).contains("Wins")
}

test "a course that's shorter than one step gives a report" {
  draft = MeetDraft {
    course: flat_course("0.01 m"),
    scoring: scored_by(1),
    teams: [team("North", anonymous(["20:00"]))],
  }

  expect compare(draft.read(), 1, 1).contains("Add a second plan")
}

// The small meet, with plans called A, B and so on that rest these runners. Ours are 3, 4 and 5.
fn with_plans_resting(plans: [[Int]]) -> Meet {
  Meet {
    ..small_meet.read(),
    plans: List.filled_by(plans.size, at => Plan { name: "ABCD"[at..at + 1], rests: plans[at] }),
  }
}

test "a rested runner is left out of that plan's splits and chart, and is named under its splits" {
  text = compare(with_plans_resting([[], [4]]), 1, 2)
  sections = text.split_text("\n\n").list()
  [.., all_splits, rest_splits, _, all_chart, rest_chart] = sections else panic("it has those")
  expect sections[0].contains("7 runners") and sections[1].contains("Bea")
  expect all_splits.contains("Bea")
    and not all_splits.contains("Resting")
    and all_chart.contains("Bea")
  expect rest_splits.lines()[2..].map(line => line.cut(' ').0) == ["Ada", "Cleo", "Resting:"]
  expect rest_splits.ends_with("\nResting: Bea") and not rest_chart.contains("Bea")
}

test "a plan with no score isn't best, and the others are set against the first that has one" {
  tallies = [no_score, thirty(30, 60), no_score, thirty(28, 58)]
  expect score_sections(with_plans_resting([[3, 4], [3], [4, 5], []]), tallies, 30) == [
    """
      Team scores (averages, and lower is better)
      Plan  Score  Usually  Place  Wins  Against B
      A         -        -      -     -  incomplete
      B      45.0    30-60    1.0  100%
      C         -        -      -     -  incomplete
      D      43.0    28-58    1.0  100%  better in 100%, worse in 0%

      """,
    "D scores best, 2.00 points lower than B on average.\n",
  ]
}

// Each of the three low bits rests one of our runners.
type RestingPlans = List<u8> where 2 <= it.size <= 4

test "whoever the plans rest, just those that start enough have a score, and all have splits" (
  plans: RestingPlans,
) {
  rests = plans.map(bits => [3, 4, 5].filter(id => ((bits >> (id - 3)) & 1) == 1))
  entered = with_plans_resting(rests.map(ids => ids[..]))
  lines = compare(entered, 1, 2).lines()
  expect lines.count(line => line.starts_with("Target splits: ")) == plans.size

  complete = entered.plans.filter(plan => plan.rests.size <= 1)
  expect lines.has(match complete {
    [] => "Reds needs 2 to score, and every plan rests too many, so no plan has a team score."
    [only] => "Only {only.name} has a team score, since every other plan rests too many."
    else => "Too few races to name a best plan: run at least 30."
  })

  for plan in entered.plans {
    expect lines.any(line => line.starts_with("{plan.name} ") and line.ends_with("incomplete"))
      == (plan.rests.size > 1 and not complete.is_empty())
  }
}
