// These tests run the real main on a simulated machine.
import server/scenarios { CommandResult, run_command }
import ./helpers { small_meet, small_meet_with }

fn with_meet(text: Str, scene: fn()) {
  files: [(Str, [u8])] = [("meet.json", text)]
  scenarios.run(main, autostart: false, files: files, scene)
}

const results_sheet: Str = embed "../test/small_meet_race.txt"
const comparison_report: Str = embed "../test/small_meet_compare.txt"

test "compare prints the same report for the same seed, and another for another" with scenarios {
  with_meet(small_meet, () => {
    expect run_command("compare meet.json --races 20")
      == CommandResult { stdout: comparison_report }
    other = run_command("compare meet.json --races 20 --seed 2").stdout
    expect other.contains("from seed 2") and other.replace("seed 2", "seed 1") != comparison_report
  })
}

test "race prints the results under each plan" with scenarios {
  with_meet(small_meet, () => {
    expect run_command("race meet.json") == CommandResult { stdout: results_sheet }
    expect run_command("race meet.json --number 2").stdout.starts_with("Race 2 of seed 1")
  })
}

test "a mistake in the meet exits with 1, and prints no results" with scenarios {
  with_meet(small_meet_with(`"Bea"`, `"Ada"`), () => {
    expect run_command("race meet.json")
      == CommandResult { exit_code: 1, stderr: "xcplan: meet.json: Ada appears twice in Reds\n" }
  })
}

test "a missing file or a bad option exits with 2" with scenarios {
  with_meet(small_meet, () => {
    expect run_command("race none.json").exit_code == 2
    expect run_command("race meet.json --number 0").exit_code == 2
    expect run_command("").exit_code == 2
  })
}
