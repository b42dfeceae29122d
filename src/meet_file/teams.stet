// Reads the teams, and fits each runner to her trials.

import ../body { Fitness }
import ../meet { Runner }
import ../mistake { Mistake }
import ../names { Name, check_distinct }
import ../trials
import ../units { Length, meter }
import ./format { RunnerEntry, TeamEntry }

pub fn read_names(entries: [TeamEntry]) -> List<Text> {
  listed: List<Text> = entries.map(team => team.name)
  check_distinct(listed, "the teams")
  listed
}

// Returns our team's position in the list.
pub fn find_ours(entries: [TeamEntry], our_team: Name) -> Int {
  at = entries.find_where(team => names.are_same(team.name, our_team))
    else fail Mistake { message: "our_team is {our_team}, which isn't one of the teams" }
  if entries[at].runners.is_empty() {
    fail Mistake { message: "{our_team} has no runners to plan for" }
  }

  at
}

pub spec fn has_consistent_trials(runner: RunnerEntry) -> Bool {
  not runner.trials.is_empty() and trials.slows_with_distance(runner.trials)
}

pub spec fn has_covered(runner: RunnerEntry, distance: Int) -> Bool {
  any trial in runner.trials { trial.distance.millimeters >= distance }
}

spec fn may_race(runners: [RunnerEntry], race: Length) -> Bool {
  every runner in runners {
    has_consistent_trials(runner) and has_covered(runner, min(1500 * meter, race.millimeters))
  }
}

// Each runner's fitness is the fit of her own trials, and of nothing else.
pub spec fn are_fitted(runners: [RunnerEntry], usual: [Fitness]) -> Bool {
  usual.size == runners.size and every id, runner in runners {
    trials.fit(runner.trials) returns fitness and usual[id] == fitness
  }
}

// An anonymous runner is called by her position in her team's list.
fn runner_names(team: TeamEntry) -> List<Text> {
  List.filled_by(team.runners.size, at => team.runners[at].name else "#{at + 1}")
}

// Trials that are all too short are reported before any other mistake in any team's runners. So
// the others wait until everyone has been seen.
pub fn read_runners(teams: [TeamEntry], race: Length) -> (List<Runner>, List<Fitness>) {
  claim if succeeds {
    every team in teams { may_race(team.runners, race) }
  }

  claim if succeeds { are_fitted(teams.flat_map(team => team.runners), result.1) }

  var runners = List<Runner>(), usual = List<Fitness>(), mistakes = List<Mistake>()
  for team, entry in teams {
    invariant if mistakes.is_empty() {
      are_fitted(teams[..team].flat_map(done => done.runners), usual)
        and every done in teams[..team] { may_race(done.runners, race) }
    }

    listed = runner_names(entry)
    for at, runner in entry.runners {
      invariant if mistakes.is_empty() {
        are_fitted(teams[..team].flat_map(done => done.runners) + entry.runners[..at], usual)
          and may_race(entry.runners[..at], race)
          and every done in teams[..team] { may_race(done.runners, race) }
      }

      fitness = trials.fit_for(runner.trials, race) catch problem {
        mistake = Mistake { message: "{listed[at]} of {entry.name} {problem.message()}" }
        if problem is :too_short(_) { fail mistake }
        mistakes.push(mistake)
        continue
      }

      usual.push(fitness)
      runners.push(Runner {
        name: listed[at],
        team,
        is_reserve_measured: trials.can_measure_reserve(runner.trials),
      })
    }

    check_distinct(listed, entry.name) catch mistake { mistakes.push(mistake) }
  }

  if mistakes.first() is some(first) { fail first }
  (runners, usual)
}
