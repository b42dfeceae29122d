import ./course { Compass, Point, Wind }
import ./traffic { Narrow }
import ./units { Length, WindSpeed }

pub const invitational: Str = embed "../examples/invitational.json"

pub fn meters(count: Int) -> Length { Length { millimeters: count * 1000, written: "{count} m" } }

pub fn millimeters(count: Int) -> Length { Length { millimeters: count, written: "{count} mm" } }

pub fn point(at: Int, elevation: Int, heading: Compass? = none) -> Point {
  Point { at: meters(at), elevation: meters(elevation), heading }
}

pub fn wind_from(from: Compass, meters_a_second: Int) -> Wind {
  Wind {
    speed: WindSpeed { per_second: meters_a_second * 1000, written: "{meters_a_second} m/s" },
    from,
  }
}

pub fn narrow(from: Int, to: Int, abreast: Int) -> Narrow {
  Narrow { from: meters(from), to: meters(to), abreast }
}

// Two teams of three, and a lone runner who can't score.
pub const small_meet = """
  \{
    "our_team": "Reds",
    "course": \{
      "profile": [
        \{"at": "0 m", "elevation": "0 m", "heading": "N"},
        \{"at": "1 km", "elevation": "20 m", "heading": "S"},
        \{"at": "2 km", "elevation": "0 m"}
      ],
      "narrows": [\{"from": "300 m", "to": "400 m", "abreast": 1}]
    },
    "wind": \{"speed": "8 mph", "from": "N"},
    "scoring": \{"scorers": 2, "displacers": 1, "tiebreaks": ["next_runner"]},
    "teams": [
      \{"name": "Blues", "runners": [
        \{"trials": ["5 km in 19:50"]}, \{"trials": ["5 km in 20:20"]}, \{"trials": ["5 km in 21:00"]}
      ]},
      \{"name": "Reds", "runners": [
        \{"name": "Ada", "trials": ["1600 m in 5:40", "5 km in 19:30"]},
        \{"name": "Bea", "trials": ["5 km in 20:30"]},
        \{"name": "Cleo", "trials": ["5 km in 22:00"]}
      ]},
      \{"name": "Greens", "runners": [\{"trials": ["5 km in 17:30"]}]}
    ],
    "plans": [\{"name": "Own pace"}, \{"name": "Pack", "packs": [\{"until": "1 km"}]}]
  }
  """

// The small meet, with one piece of its text replaced.
pub fn small_meet_with(piece: Str, replacement: Str) -> Text {
  if small_meet.count(piece) != 1 { panic("the piece has to appear exactly once") }
  small_meet.replace(piece, replacement)
}

// The JSON for runners with these sustainable paces, in seconds a kilometer. Each has only 30 m of
// reserve, so that she can run out in a short race.
fn runners_with(paces: [Int]) -> Text {
  paces
    .map(pace => {
      (short, long) = (units.clock_tenths(pace * 500), units.clock_tenths(pace * 2000))
      "\{\"trials\": [\"530 m in {short}\", \"2030 m in {long}\"]}"
    })
    .join(", ")
}

// 300 m into a strong wind and 300 m back, which is quick to search. Our team is North.
pub fn short_meet(paces: [Int], scorers: Int, displacers: Int = 0) -> Text {
  """
    \{"our_team": "North",
    "scoring": \{"scorers": {scorers}, "displacers": {displacers}, "tiebreaks": []},
    "course": \{"profile": [
      \{"at": "0 m", "elevation": "0 m", "heading": "N"},
      \{"at": "300 m", "elevation": "0 m", "heading": "S"},
      \{"at": "600 m", "elevation": "0 m"}
    ]},
    "wind": \{"speed": "25 mph", "from": "N"},
    "splits": ["300 m"],
    "plans": [\{"name": "Own pace"}],
    "teams": [
      \{"name": "South", "runners": [{runners_with([226, 234, 262, 270])}]},
      \{"name": "North", "runners": [{runners_with(paces)}]}
    ]}
    """
}
