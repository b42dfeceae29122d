// Reads the meet file, and checks that it can be raced. README.md describes the format.

import json { Json }
import scan
import ./body { Fitness }
import ./course { Course, Point, Wind }
import ./days { Variation }
import ./mistake { Mistake }
import ./names { Name, check_distinct }
import ./packs { Pack, Plan }
import ./race { Setup }
import ./scoring { Rules }
import ./traffic { Narrow }
import ./trials { Trial }
import ./units { Length, Unit, meter }

data MeetFile {
  our_team: Name,
  course: CourseEntry,
  wind: Wind?,
  scoring: Rules,
  variation: Variation = Variation {},
  teams: List<TeamEntry>,
  plans: List<PlanEntry>,
  unit: Unit = :mi,
  splits: List<Length>?,
}

MeetFile is Json

data CourseEntry { profile: List<Point>, narrows: List<Narrow> = [] }
data TeamEntry { name: Name, runners: List<RunnerEntry> }
data RunnerEntry { name: Name?, trials: List<Trial> }
data PlanEntry { name: Name, rests: List<Name> = [], packs: List<PackEntry> = [] }
data PackEntry { runners: List<Name>?, pacer: Name?, until: Length }

pub data Runner { name: Text, team: Int, is_reserve_measured: Bool }

// `runners` is numbered like `setup.usual`, and `our_team` is a position in `teams`.
pub data Meet {
  setup: Setup,
  wind: Wind?,
  rules: Rules,
  variation: Variation,
  teams: List<Text>,
  our_team: Int,
  runners: List<Runner>,
  unit: Unit,
  splits: List<Length>,  // in order, and short of the finish
  plans: List<Plan> = [],
} where runners.size == setup.usual.size

// Whether a team starts enough runners to score under this plan.
pub spec fn Meet.has_enough(self, team: Int, plan: Plan) -> Bool {
  plan.starters(@runners.size).count(id => @runners[id].team == team) >= @rules.scorers
}

// The rule that the claims hold packs to, kept apart from the code that applies it.
pub spec fn Meet.allows_pack_until(self, until: Int) -> Bool {
  until >= 100 * meter or until == @setup.course.length
}

const shortest_pack = 100 * meter

// A pack that ends so soon is likely a slip, such as "1 m" for "1 mi".
pub fn Meet.is_too_short_for_pack(self, until: Length) -> Bool {
  until.millimeters < shortest_pack and until.millimeters != @setup.course.length
}

pub fn Meet.our_runners(self) -> List<Int> {
  List.filled_by(@runners.size, id => id).filter(id => @runners[id].team == @our_team)
}

pub fn Meet.our_starters(self, rests: [Int]) -> List<Int> {
  @our_runners().filter(id => not rests.has(id))
}

// Which of a runner's readings is the one at this split or chart mark.
pub fn Meet.reading_at(self, position: Int) -> Int {
  @setup.marks.find(position) else panic("a reading was asked for there")
}

// Where each column of the reserve chart ends. The last is at the finish.
pub fn chart_marks(course: Course) -> List<Int> {
  columns = 50
  List.filled_by(columns, column => ((column + 1) * course.length).ceil_div(columns))
}

fn check_on_course(what: Str, point: Length, course: Course) {
  if not (0 < point.millimeters <= course.length) {
    fail Mistake {
      message: "{what} at {point}, but that has to be after the start and no later than the finish at {course.finish()}",
    }
  }
}

fn check_narrow(narrow: Narrow, course: Course) {
  check_on_course("a narrow stretch ends", narrow.to, course)
  if not (0 <= narrow.from.millimeters < narrow.to.millimeters) {
    fail Mistake { message: "a narrow stretch can't run from {narrow.from} to {narrow.to}" }
  }
}

spec fn RunnerEntry.has_consistent_trials(self) -> Bool {
  not @trials.is_empty() and trials.slows_with_distance(@trials)
}

spec fn TeamEntry.has_consistent_trials(self) -> Bool {
  every runner in @runners { runner.has_consistent_trials() }
}

spec fn TeamEntry.has_covered(self, distance: Int) -> Bool {
  every runner in @runners {
    any trial in runner.trials { trial.distance.millimeters >= distance }
  }
}

// An anonymous runner is called by her position in her team's list.
fn TeamEntry.name_of(self, at: Int) -> Text { @runners[at].name else "#{at + 1}" }

// A runner with no trials at all is told so when they're fitted.
fn check_trial_lengths(team: TeamEntry, needed: Length) {
  claim if succeeds and team.has_consistent_trials() { team.has_covered(needed.millimeters) }

  for at, runner in team.runners {
    if not runner.trials.is_empty()
        and runner.trials.all(trial => trial.distance.millimeters < needed.millimeters) {
      fail Mistake {
        message: "{team.name_of(at)} of {team.name} needs a trial of at least {needed}",
      }
    }
  }
}

fn read_runners(teams: [TeamEntry]) -> (List<Runner>, List<Fitness>) {
  claim if succeeds {
    every team in teams { team.has_consistent_trials() }
  }

  var runners = List<Runner>(), usual = List<Fitness>()
  for team, entry in teams {
    first = runners.size
    for at, runner in entry.runners {
      invariant every done in entry.runners[..at] { done.has_consistent_trials() }

      name = entry.name_of(at)
      usual.push(trials.fit(runner.trials) catch problem {
        fail Mistake { message: "{name} of {entry.name} {problem.message}" }
      })

      runners.push(Runner {
        name,
        team,
        is_reserve_measured: trials.can_measure_reserve(runner.trials),
      })
    }

    check_distinct(runners[first..].map(runner => runner.name), entry.name)
  }

  (runners, usual)
}

fn Meet.find_ours(self, name: Str, plan: Str) -> Int {
  @runners.find_where(runner => runner.team == @our_team and names.are_same(runner.name, name))
    else fail Mistake { message: "plan \"{plan}\" names {name}, who isn't in {@teams[@our_team]}" }
}

fn Meet.find_starter(self, name: Str, plan: Str, rests: [Int]) -> Int {
  id = @find_ours(name, plan)
  if rests.has(id) {
    fail Mistake { message: "plan \"{plan}\" rests {@runners[id].name}, but names her in a pack" }
  }

  id
}

fn Meet.check_pack_end(self, until: Length, plan: Str) {
  if @is_too_short_for_pack(until) {
    fail Mistake {
      message: "a pack in plan \"{plan}\" ends at {until}, but has to last at least {shortest_pack / meter} m or the whole race, and end no later than the finish at {@setup.course.finish()}",
    }
  }

  check_on_course("a pack in plan \"{plan}\" ends", until, @setup.course)
}

fn Meet.read_pack(self, entry: PackEntry, plan: Str, rests: [Int]) -> Pack {
  claim if succeeds {
    every id in rests { not result.members.has(id) and result.pacer != id }
  }

  @check_pack_end(entry.until, plan)
  members = if entry.runners is some(listed) {
    listed.map(name => @find_starter(name, plan, rests))
  } else {
    @our_starters(rests)
  }

  prove every id in members { not rests.has(id) }
  if members.size < 2 {
    fail Mistake { message: "a pack in plan \"{plan}\" needs at least two runners" }
  }

  pacer = if entry.pacer is some(name) { some(@find_starter(name, plan, rests)) } else { none }
  if pacer is some(id) and not members.has(id) {
    fail Mistake {
      message: "{@runners[id].name} paces a pack in plan \"{plan}\" that she isn't in",
    }
  }

  Pack(members, pacer, entry.until.millimeters, @setup.usual, @setup.course.length)
}

// It rests only our runners, and has none of them in a pack.
spec fn Meet.rests_soundly(self, plan: Plan) -> Bool {
  every id in plan.rests {
    0 <= id < @runners.size
      and @runners[id].team == @our_team
      and every pack in plan.packs { not pack.members.has(id) and pack.pacer != id }
  }
}

fn Meet.read_plan(self, entry: PlanEntry) -> Plan {
  claim if succeeds { @rests_soundly(result) }

  rests = entry.rests.map(name => @find_ours(name, entry.name)).sorted()
  check_distinct(rests.map(id => @runners[id].name), "the rests of plan \"{entry.name}\"")
  plan = Plan {
    name: entry.name,
    packs: entry.packs.map(pack => @read_pack(pack, entry.name, rests)),
    rests,
  }

  packed = plan.packs.flat_map(pack => pack.members.map(id => @runners[id].name))
  check_distinct(packed, "the packs of plan \"{plan.name}\"")
  plan
}

// Unless the file lists them, there's a split at each whole unit. The finish is always shown, so it
// isn't one of them.
fn read_splits(file: MeetFile, course: Course) -> List<Length> {
  unit = file.unit
  listed = file.splits else return List.filled_by((course.length - 1) / unit.millimeters, at => {
    Length { millimeters: (at + 1) * unit.millimeters, written: "{at + 1} {unit.name}" }
  })

  for split in listed { check_on_course("there's a split", split, course) }
  var splits = listed.filter(split => split.millimeters < course.length)
  splits.sort_by(split => split.millimeters)
  splits.dedup_by(split => split.millimeters)
  splits
}

fn decode(text: Str) -> MeetFile {
  json.decode_strict<MeetFile>(text) catch e {
    message = "{e}"
    offset = e.offset else fail Mistake { message }
    line = "line {scan.position(text, offset).line}"

    // Some of the library's messages give the line already.
    fail Mistake { message: if message.contains(line) { message } else { "{line}: {message}" } }
  }
}

pub fn read(text: Str) -> Meet {
  // The rules and the ground that get raced are the file's, with nothing dropped or reordered.
  claim if succeeds {
    json.decode_strict<MeetFile>(text) returns entered
      and result.rules == entered.scoring
      and result.variation == entered.variation
      and result.setup.narrows == entered.course.narrows
      and Course(entered.course.profile, entered.wind) returns ground
      and result.setup.course == ground
  }

  // A runner's usual day comes from the teams alone, so no plan can change it.
  claim if succeeds {
    json.decode_strict<MeetFile>(text) returns entered
      and read_runners(entered.teams) returns field
      and (result.runners, result.setup.usual) == field
  }

  // Nobody on any team is raced on trials that contradict each other.
  claim if succeeds {
    json.decode_strict<MeetFile>(text) returns entered
      and every team in entered.teams { team.has_consistent_trials() }
  }

  // Everyone has run 1500 m, or else the length of the course that she's raced on.
  claim if succeeds {
    json.decode_strict<MeetFile>(text) returns entered and every team in entered.teams {
      team.has_covered(min(1500 * meter, result.setup.course.length))
    }
  }

  // No plan rests a rival, or has a runner that it rests in a pack.
  claim if succeeds {
    every plan in result.plans { result.rests_soundly(plan) }
  }

  // Every pack lasts 100 m or more, or else the whole race.
  claim if succeeds {
    every plan in result.plans {
      every pack in plan.packs { result.allows_pack_until(pack.until) }
    }
  }

  file = decode(text)
  course = Course(file.course.profile, file.wind)
  for narrow in file.course.narrows { check_narrow(narrow, course) }

  teams: List<Text> = file.teams.map(team => team.name)
  check_distinct(teams, "the teams")
  our_team = teams.find_where(name => names.are_same(name, file.our_team))
    else fail Mistake { message: "our_team is {file.our_team}, which isn't one of the teams" }
  if file.teams[our_team].runners.is_empty() {
    fail Mistake { message: "{file.our_team} has no runners to plan for" }
  }

  needed = trials.length_needed(course.finish())
  for team in file.teams { check_trial_lengths(team, needed) }
  (runners, usual) = read_runners(file.teams)

  if file.plans.is_empty() {
    fail Mistake { message: "there has to be at least one plan" }
  }

  check_distinct(file.plans.map(plan => plan.name), "the plans")
  splits = read_splits(file, course)
  var marks = (splits.map(split => Int(split.millimeters)) + chart_marks(course)).sorted()
  marks.dedup()
  setup = Setup { course, narrows: file.course.narrows, usual, marks }
  meet = Meet {
    setup,
    wind: file.wind,
    rules: file.scoring,
    variation: file.variation,
    teams,
    our_team,
    runners,
    unit: file.unit,
    splits,
  }

  Meet { ..meet, plans: file.plans.map(plan => meet.read_plan(plan)) }
}
