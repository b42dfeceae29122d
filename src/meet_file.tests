// Whole files. The tests of each part's mistakes are beside its module, in meet_file/.

import ./days { Variation }
import ./drafts { MeetDraft, NarrowDraft, VariationDraft, own_pace, pack, scored_by, small_meet }
import ./mistake { Mistake }
import ./scoring { Numbering, Rules, Tiebreak }

test "any scoring rules read back as they were written" (
  extra_scorers: u8,
  displacers: u8,
  tiebreaks: List<Tiebreak>,
  places: Numbering,
) {
  scorers = 1 + Int(extra_scorers)
  written = scored_by(scorers, displacers, tiebreaks.map(rule => "{rule.name}"), "{places.name}")
  expect MeetDraft { ..small_meet, scoring: written }.read().rules
    == Rules { scorers, displacers, tiebreaks, places }
}

fn variation_from(variation: VariationDraft) -> Variation {
  MeetDraft { ..small_meet, variation }.read().variation
}

test "the variation is the file's, and what's left out has its default" {
  expect variation_from(VariationDraft { speed_percent: 3.25, reserve_percent: 7 })
    == Variation { speed_percent: 3.25, reserve_percent: 7 }
  expect variation_from(VariationDraft { speed_percent: 0 })
    == Variation { speed_percent: 0, reserve_percent: 10 }
  expect small_meet.read().variation == Variation { speed_percent: 2, reserve_percent: 10 }
  expect small_meet.read().rules.places is :team
}

test "a variation that's just past its limit is refused" {
  variation =
    each(VariationDraft { speed_percent: 10.01 }, VariationDraft { reserve_percent: 30.01 })
  expect variation_from(variation) fails Mistake { .. }
}

test "our team is found whatever its case, and the unit is the file's" {
  entered = MeetDraft { ..small_meet, our_team: "REDS", unit: "km" }.read()
  expect entered.our_team == 1 and entered.unit is :km
}

// One mistake of each kind in the small meet, in the order that they're reported.
table Slip           | complaint: Str {
  bad_unit           | `line 1: "unit"`
  steep_slope        | "the slope from 0 m to 1 km"
  backward_narrow    | "a narrow stretch can't run"
  team_twice         | "Blues appears twice in the teams"
  unknown_team       | "our_team is Golds"
  sprint_in_second   | "Cleo of Reds needs a trial of at least 1500 m"
  sprint_in_last     | "#1 of Greens needs a trial of at least 1500 m"
  unfit_in_first     | "#2 of Blues has a longer trial"
  untried_in_first   | "#3 of Blues needs at least one time trial"
  name_in_first      | "#2 appears twice in Blues"
  untried_in_second  | "Bea of Reds needs at least one time trial"
  plan_twice         | "Own pace appears twice in the plans"
  split_past_finish  | "there's a split at 3 km"
  rest_of_a_stranger | `plan "Pack" names Zoe`
  pack_of_a_meter    | `a pack in plan "Pack" ends at 1 m`
}

fn Slip.make(self, edit draft: MeetDraft) {
  match self {
    :bad_unit => draft.unit = "furlong"
    :steep_slope => draft.course.profile[1].elevation = "600 m"
    :backward_narrow => draft.course.narrows = [NarrowDraft { from: "9 m", to: "5 m", abreast: 1 }]
    :team_twice => draft.teams.push(draft.teams[0])
    :unknown_team => draft.our_team = "Golds"
    :sprint_in_second => draft.teams[1].runners[2].trials = ["400 m in 1:10"]
    :sprint_in_last => draft.teams[2].runners[0].trials = ["400 m in 1:10"]
    :unfit_in_first => draft.teams[0].runners[1].trials = ["1600 m in 7:00", "5 km in 19:00"]
    :untried_in_first => draft.teams[0].runners[2].trials = []
    :name_in_first => draft.teams[0].runners[0].name = "#2"
    :untried_in_second => draft.teams[1].runners[1].trials = []
    :plan_twice => draft.plans.push(own_pace)
    :split_past_finish => draft.splits = ["3 km"]
    :rest_of_a_stranger => draft.plans[1].rests = ["Zoe"]
    :pack_of_a_meter => draft.plans[1].packs = [pack("1 m")]
  }
}

test "of any two mistakes, the one that's earlier in the order is reported" {
  for at, earlier in Slip.all {
    for later in Slip.all[at..] {
      var draft = small_meet
      earlier.make(edit draft)
      later.make(edit draft)
      expect draft.complaint().starts_with(earlier.complaint)
    }
  }
}
