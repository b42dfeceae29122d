// Reads the teams, and fits each runner to her trials.

import ../body { Fitness }
import ../meet { Runner }
import ../mistake { Mistake }
import ../names { Name, check_distinct }
import ../trials
import ../units { Length }
import ./format { RunnerEntry, TeamEntry }

pub fn read_names(entries: [TeamEntry]) -> List<Text> {
  listed: List<Text> = entries.map(team => team.name)
  check_distinct(listed, "the teams")
  listed
}

// Returns our team's position in the list.
pub fn find_ours(entries: [TeamEntry], our_team: Name) -> Int {
  at = entries.find_where(team => names.are_same(team.name, our_team))
    else fail Mistake { message: "our_team is {our_team}, which isn't one of the teams" }
  if entries[at].runners.is_empty() {
    fail Mistake { message: "{our_team} has no runners to plan for" }
  }

  at
}

spec fn has_consistent_trials(runner: RunnerEntry) -> Bool {
  not runner.trials.is_empty() and trials.slows_with_distance(runner.trials)
}

pub spec fn all_have_consistent_trials(team: TeamEntry) -> Bool {
  every runner in team.runners { has_consistent_trials(runner) }
}

pub spec fn all_have_covered(team: TeamEntry, distance: Int) -> Bool {
  every runner in team.runners {
    any trial in runner.trials { trial.distance.millimeters >= distance }
  }
}

// An anonymous runner is called by her position in her team's list.
fn name_of(team: TeamEntry, at: Int) -> Text { team.runners[at].name else "#{at + 1}" }

// A runner with no trials at all is told so when they're fitted.
pub fn check_trial_lengths(team: TeamEntry, needed: Length) {
  claim if succeeds and all_have_consistent_trials(team) {
    all_have_covered(team, needed.millimeters)
  }

  for at, runner in team.runners {
    if not runner.trials.is_empty()
        and runner.trials.all(trial => trial.distance.millimeters < needed.millimeters) {
      fail Mistake {
        message: "{name_of(team, at)} of {team.name} needs a trial of at least {needed}",
      }
    }
  }
}

pub fn read_runners(teams: [TeamEntry]) -> (List<Runner>, List<Fitness>) {
  claim if succeeds {
    every team in teams { all_have_consistent_trials(team) }
  }

  var runners = List<Runner>(), usual = List<Fitness>()
  for team, entry in teams {
    first = runners.size
    for at, runner in entry.runners {
      invariant every done in entry.runners[..at] { has_consistent_trials(done) }

      name = name_of(entry, at)
      usual.push(trials.fit(runner.trials) catch problem {
        fail Mistake { message: "{name} of {entry.name} {problem.message}" }
      })

      runners.push(Runner {
        name,
        team,
        is_reserve_measured: trials.can_measure_reserve(runner.trials),
      })
    }

    check_distinct(runners[first..].map(runner => runner.name), entry.name)
  }

  (runners, usual)
}
