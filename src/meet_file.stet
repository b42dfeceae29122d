// Reads the meet file into a Meet. The modules in meet_file/ check its parts.

import json
import ./chart
import ./course { Course }
import ./meet { Meet }
import ./meet_file/distances
import ./meet_file/format { MeetFile }
import ./meet_file/plans
import ./meet_file/teams
import ./race { Setup }
import ./units { Length, meter }

// The report needs a reading at each split, and at the end of each column of its chart.
fn checkpoints_for(course: Course, splits: [Length]) -> List<Int> {
  var checkpoints =
    (splits.map(split => Int(split.millimeters)) + chart.column_ends(course)).sorted()
  checkpoints.dedup()
  checkpoints
}

// It fails with the first mistake that it meets, so the order of its steps is one that users see.
pub fn read(text: Str) -> Meet {
  // The rules and the ground that get raced are the file's, with nothing dropped or reordered.
  claim if succeeds {
    json.decode_strict<MeetFile>(text) returns entered
      and result.rules == entered.scoring
      and result.variation == entered.variation
      and result.setup.narrows == entered.course.narrows
      and Course(entered.course.profile, entered.wind) returns ground
      and result.setup.course == ground
  }

  // A runner's usual day comes from her trials alone, so no plan can change it.
  claim if succeeds {
    json.decode_strict<MeetFile>(text) returns entered
      and teams.read_runners(entered.teams, result.setup.course.finish()) returns field
      and (result.runners, result.setup.usual) == field
      and teams.are_fitted(entered.teams.flat_map(team => team.runners), result.setup.usual)
  }

  // Nobody on any team is raced on trials that contradict each other.
  claim if succeeds {
    json.decode_strict<MeetFile>(text) returns entered and every team in entered.teams {
      every runner in team.runners { teams.has_consistent_trials(runner) }
    }
  }

  // Everyone has run 1500 m, or else the length of the course that she's raced on.
  claim if succeeds {
    json.decode_strict<MeetFile>(text) returns entered and every team in entered.teams {
      every runner in team.runners {
        teams.has_covered(runner, min(1500 * meter, result.setup.course.length))
      }
    }
  }

  // No plan rests a rival, or has a runner that it rests in a pack.
  claim if succeeds {
    every plan in result.plans { plans.rests_soundly(result, plan) }
  }

  // Every pack lasts 100 m or more, or else the whole race.
  claim if succeeds {
    every plan in result.plans {
      every pack in plan.packs { result.allows_pack_until(pack.until) }
    }
  }

  file = format.decode(text)
  course = Course(file.course.profile, file.wind)
  for narrow in file.course.narrows { distances.check_narrow(narrow, course) }
  team_names = teams.read_names(file.teams)
  our_team = teams.find_ours(file.teams, file.our_team)
  (runners, usual) = teams.read_runners(file.teams, course.finish())
  plans.check_names(file.plans)
  splits = distances.read_splits(file.splits, file.unit, course)

  meet = Meet {
    setup: Setup {
      course,
      narrows: file.course.narrows,
      usual,
      checkpoints: checkpoints_for(course, splits),
    },
    wind: file.wind,
    rules: file.scoring,
    variation: file.variation,
    teams: team_names,
    our_team,
    runners,
    unit: file.unit,
    splits,
  }

  Meet { ..meet, plans: file.plans.map(plan => plans.read_plan(meet, plan)) }
}
