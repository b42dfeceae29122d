// These are about the file's text, so they edit text. Other tests write a meet as a draft.

import ../meet_file

const file = """
  \{
    "our_team": "Reds",
    "course": \{
      "profile": [\{"at": "0 m", "elevation": "0 m", "heading": "N"}, \{"at": "2 km", "elevation": "0 m"}],
      "narrows": [\{"from": "300 m", "to": "400 m", "abreast": 1}]
    },
    "wind": \{"speed": "8 mph", "from": "N"},
    "scoring": \{"scorers": 2, "displacers": 1, "tiebreaks": ["next_runner"]},
    "teams": [\{"name": "Reds", "runners": [\{"name": "Bea", "trials": ["5 km in 20:30"]}]}],
    "plans": [\{"name": "Own pace"}]
  }
  """

expect meet_file.read(file) succeeds

// What the coach is told if she mistypes one piece of that file.
fn complaint(piece: Str, mistyped: Str) -> Text {
  if file.count(piece) != 1 { panic("the piece has to appear exactly once") }
  _ = meet_file.read(file.replace(piece, mistyped)) catch mistake { return mistake.message }
  "accepted"
}

test "a bad value or a misspelled field is given with its line" {
  expect complaint(`"300 m"`, `"300"`)
    .starts_with(`line 5: "course.narrows[0].from": must be a length`)
  expect complaint(`"wind"`, `"wnd"`) == "line 7: wnd isn't allowed here. Did you mean wind?"
  expect complaint(`"scorers": 2`, `"scorers": 0`)
    == `line 8: "scoring.scorers": must be at least 1`
  expect complaint(`"scorers": 2,`, "") == `line 8: "scoring.scorers": is needed`
  expect complaint(`"next_runner"`, `"coin"`).contains("must be next_runner, last_scorer")
  expect complaint(`"Bea"`, `"B\u001bea"`).ends_with("must be a name on one line")
  expect complaint(`"8 mph",`, `"8 mph"`)
    == "must be JSON, but has a syntax error at line 7, column 29"
}

test "a value that's just past what's allowed is refused" {
  expect complaint(`"abreast": 1`, `"abreast": 0`).ends_with("must be at least 1")
  expect complaint(`"displacers": 1`, `"displacers": -1`).ends_with("must be at least 0")
  expect complaint(`"Bea"`, `" "`).ends_with("must be a name on one line")
}

test "a rule that's misspelled or given twice is refused" {
  expect complaint(`"scorers": 2`, `"scorers": 2, "scorers": 3`).ends_with("appears twice")
  expect complaint(`"scorers": 2`, `"scorers": 2, "place": "overall"`)
    .ends_with("Did you mean places?")
  expect complaint(`"scorers": 2`, `"scorers": 2, "places": "all"`)
    .ends_with("must be team or overall")
}
