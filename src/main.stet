import cli
import io
import system
import ./meet { Meet }
import ./meet_file
import ./report
import ./results
import ./search
import ./suggestion

// Compares cross-country race plans by the team score that they lead to.
data Options { command: Command }

type Command =
  | compare(file: cli.File, CompareOptions)  // compare the plans in a meet file, and print splits
  | race(file: cli.File, RaceOptions)  // print the full results of one seeded race, under each plan
  | suggest(file: cli.File, SuggestOptions)  // search for a plan, and compare it with the others

data CompareOptions {
  races: Count = 500,  // how many races to run under each plan
  seed: Int = 1,       // chooses the good and bad days
}

data RaceOptions {
  number: Count = 1,  // which race to show
  seed: Int = 1,      // chooses the good and bad days
}

data SuggestOptions {
  races: Count = 500,      // how many races to run under each plan, for the report
  seed: Int = 1,           // chooses the good and bad days
  risk: search.Risk = 10,  // the percentage of days on which the packs may make a runner run out
}

type Count = Int where it >= 1

Options is cli.Cli { command as "COMMAND" }
CompareOptions is cli.Cli
RaceOptions is cli.Cli
SuggestOptions is cli.Cli { risk as "--risk P" }

// Reads the meet, and prints what `describe` makes of it.
fn print_report(file: cli.File, describe: fn(Meet) -> Text) -> u8 {
  text = io.read_text(file.path()) catch e { return io.report(2, "xcplan: {e}") }
  entered = meet_file.read(text) catch mistake {
    return io.report(1, "xcplan: {file}: {system.unquoted_line(mistake.message)}")
  }

  io.with_stdout(add => add(describe(entered))) catch e {
    return io.report(3, "xcplan: the output is incomplete: {e}")
  }

  0
}

fn main() -> u8 {
  options = cli.read<Options>("xcplan") catch e { return cli.report(e) }
  match options.command {
    :compare(file, compare) =>
      print_report(file, entered => report.compare(entered, compare.seed, compare.races))
    :race(file, race) =>
      print_report(file, entered => results.sheet(entered, race.seed, race.number))
    :suggest(file, suggest) => print_report(
      file,
      entered => suggestion.suggest(entered, suggest.seed, suggest.races, suggest.risk),
    )
  }
}
