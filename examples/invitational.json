{
  "our_team": "Riverside",
  "course": {
    "profile": [
      {"at": "0 m", "elevation": "100 m", "heading": "NW"},
      {"at": "900 m", "elevation": "102 m", "heading": "W"},
      {"at": "1500 m", "elevation": "104 m", "heading": "SW"},
      {"at": "1900 m", "elevation": "124 m", "heading": "S"},
      {"at": "2300 m", "elevation": "121 m", "heading": "SE"},
      {"at": "2900 m", "elevation": "98 m", "heading": "E"},
      {"at": "3600 m", "elevation": "99 m"},
      {"at": "3850 m", "elevation": "115 m", "heading": "NE"},
      {"at": "4400 m", "elevation": "101 m", "heading": "N"},
      {"at": "5 km", "elevation": "100 m"}
    ],
    "narrows": [
      {"from": "500 m", "to": "800 m", "abreast": 3},
      {"from": "1950 m", "to": "2250 m", "abreast": 1}
    ]
  },
  "wind": {"speed": "12 mph", "from": "NW"},
  "scoring": {"scorers": 5, "displacers": 2, "tiebreaks": ["next_runner", "all_but_last_scorer"]},
  "plans": [
    {"name": "Own pace"},
    {"name": "Team pack", "packs": [{"until": "1 mi"}]},
    {"name": "Middle pack", "packs": [{"runners": ["Cleo", "Dara", "Esme"], "until": "1 mi"}]},
    {"name": "Chase Ada", "packs": [{"pacer": "Ada", "until": "1 mi"}]}
  ],
  "teams": [
    {"name": "Riverside", "runners": [
      {"name": "Ada", "trials": ["1600 m in 5:32", "5 km in 19:05"]},
      {"name": "Bea", "trials": ["1600 m in 5:52", "3200 m in 12:25", "5 km in 19:50"]},
      {"name": "Cleo", "trials": ["1600 m in 5:50", "5 km in 20:25"]},
      {"name": "Dara", "trials": ["1600 m in 6:10", "5 km in 20:35"]},
      {"name": "Esme", "trials": ["1600 m in 6:04", "3200 m in 12:58"]},
      {"name": "Faye", "trials": ["1600 m in 6:18", "5 km in 21:20"]},
      {"name": "Gwen", "trials": ["5 km in 21:45"]}
    ]},
    {"name": "Hillcrest", "runners": [
      {"trials": ["5 km in 18:50"]}, {"trials": ["5 km in 19:55"]}, {"trials": ["5 km in 20:15"]},
      {"trials": ["5 km in 20:40"]}, {"trials": ["5 km in 21:00"]}, {"trials": ["5 km in 21:25"]},
      {"trials": ["5 km in 22:10"]}
    ]},
    {"name": "Lakeview", "runners": [
      {"trials": ["5 km in 19:30"]}, {"trials": ["5 km in 19:45"]}, {"trials": ["5 km in 20:05"]},
      {"trials": ["5 km in 20:50"]}, {"trials": ["5 km in 21:10"]}, {"trials": ["5 km in 21:30"]},
      {"trials": ["5 km in 21:50"]}
    ]},
    {"name": "Oak Valley", "runners": [
      {"trials": ["5 km in 18:35"]}, {"trials": ["5 km in 20:10"]}, {"trials": ["5 km in 20:45"]},
      {"trials": ["5 km in 21:15"]}, {"trials": ["5 km in 21:40"]}, {"trials": ["5 km in 22:20"]},
      {"trials": ["5 km in 22:45"]}
    ]},
    {"name": "Pine Ridge", "runners": [
      {"trials": ["5 km in 20:00"]}, {"trials": ["5 km in 20:30"]}, {"trials": ["5 km in 20:55"]},
      {"trials": ["5 km in 21:35"]}, {"trials": ["5 km in 22:00"]}, {"trials": ["5 km in 22:30"]}
    ]},
    {"name": "Stony Brook", "runners": [
      {"trials": ["5 km in 19:15"]}, {"trials": ["5 km in 20:20"]}, {"trials": ["5 km in 21:55"]}
    ]}
  ]
}
