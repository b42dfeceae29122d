Add this to your plans:
{"name": "Suggested", "packs": []}

North: 1.86 mi, wind 15 km/h from the N, 5 runners in 2 teams
Every plan runs the same 30 races, from seed 1.

Runner  Sustainable pace  Reserve
Ada              6:25/mi    212 m
Bea              6:37/mi    172 m
Cleo             6:56/mi    200 m  assumed: add a much shorter or longer trial

Team scores (averages, and lower is better)
Plan       Score  Usually  Place  Wins  Against Rest Cleo
Rest Cleo    3.0      3-3    1.0  100%
Suggested    3.0      3-3    1.0  100%  better in 0%, worse in 0%

Rest Cleo and Suggested score best, and are too close to call from these races.

A split is her average time from the start, with the reserve that she has left. The reserve is
low at 20%, and runs out if it's empty more than 50 m from the finish.
A range of places covers the middle 80% of the days on which it happened.

Target splits: Rest Cleo
Runner       1 mi  Finish  Overall  Reserve low at  Runs out at
Ada     6:30  25%   11:25      1.1  1.00-1.28 mi    never
Bea     6:39  21%   11:48      1.9  0.74-1.25 mi    never
Resting: Cleo

Target splits: Suggested
Runner       1 mi  Finish  Overall  Reserve low at  Runs out at
Ada     6:30  25%   11:25      1.1  1.00-1.28 mi    never
Bea     6:39  21%   11:48      1.9  0.74-1.25 mi    never
Cleo    7:02  24%   12:22      3.0  1.00-1.29 mi    never

Average reserve from start to finish (· is low)
Hills      ▁▁▂▂▂▃▃▄▄▄▅▅▆▆▆▇▇██████▇▇▇▇▆▆▆▆▅▅▅▄▄▄▄▃▃▃▃▂▂▂▂▁▁▁▁
Abreast          2222

Rest Cleo                            |1 mi
  Ada      ███▇▇▇▇▆▆▆▆▅▅▅▄▄▄▄▃▃▃▃▃▃▃▃▂▂▂▂▂···················
  Bea      ███▇▇▇▆▆▆▆▅▅▅▄▄▄▄▃▃▃▃▃▂▂▂▂▂·······················

Suggested                            |1 mi
  Ada      ███▇▇▇▇▆▆▆▆▅▅▅▄▄▄▄▃▃▃▃▃▃▃▃▂▂▂▂▂···················
  Bea      ███▇▇▇▆▆▆▆▅▅▅▄▄▄▄▃▃▃▃▃▂▂▂▂▂·······················
  Cleo     ███▇▇▇▇▆▆▆▅▅▅▅▄▄▄▃▃▃▃▃▃▃▃▂▂▂▂▂····················
