// Runs the real main on a simulated machine. The tests that do so are in commands/: a file for each
// command, one for what they refuse, and one for the settings that they share.

import server/scenarios { CommandResult, run_command }
import ./drafts { MeetDraft }

pub fn with_meet(text: Str, scene: fn()) {
  files: [(Str, [u8])] = [("meet.json", text)]
  scenarios.run(main, autostart: false, files: files, scene)
}

// Runs one command, with this draft as meet.json. No command may change that file.
pub fn xcplan(arguments: Str, draft: MeetDraft) -> CommandResult {
  var answer = CommandResult {}
  with_meet(draft.written(), () => {
    answer = run_command(arguments)
    expect scenarios.read_file("meet.json") == draft.written()
  })

  answer
}

// The lines of a report, with single spaces between their columns.
pub fn rows_of(answer: CommandResult) -> List<Text> {
  answer.stdout.lines().map(line => line.words().list().join(" "))
}
