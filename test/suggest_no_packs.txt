Add this to your plans:
{"name": "Suggested 2", "packs": []}

North: 1.99 mi, no wind, 4 runners in 2 teams
Every plan runs the same 30 races, from seed 1.

Runner  Sustainable pace  Reserve
Ada              6:22/mi    200 m  assumed: add a much shorter or longer trial
Bea              7:23/mi    200 m  assumed: add a much shorter or longer trial

Team scores (averages, and lower is better)
Plan         Score  Usually  Place  Wins  Against suggested
suggested      5.5      5-6    1.6   43%
Suggested 2    4.9      4-6    1.2   80%  better in 60%, worse in 0%

Suggested 2 scores best, 0.60 points lower than suggested on average.

A split is her average time from the start, with the reserve that she has left. The reserve is
low at 20%, and runs out if it's empty more than 50 m from the finish.
A range of places covers the middle 80% of the days on which it happened.

Target splits: suggested
Runner       1 mi  Finish  Overall  Reserve low at  Runs out at
Ada     6:50 >99%   12:20      2.0  1.79 mi         never
Bea     6:50  50%   13:41      3.6  1.55-1.64 mi    never

Target splits: Suggested 2
Runner       1 mi  Finish  Overall  Reserve low at  Runs out at
Ada     5:58  50%   11:52      1.4  1.56-1.63 mi    never
Bea     6:54  49%   13:45      3.6  1.55-1.64 mi    never

Average reserve from start to finish (· is low)
Hills        ▁▁▁▁▁▁▁▁▁▁▁▁▁▁▁▁▁▁▁▁▁▁▁▁▁▁▁▁▁▁▁▁▁▁▁▁▁▁▁▁▁▁▁▁▁▁▁▁▁▁

suggested                             |1 mi
  Ada        ████████████████████████████▇▇▇▆▆▆▅▅▅▄▄▄▃▃▃▂······
  Bea        ██████▇▇▇▇▇▇▆▆▆▆▆▆▅▅▅▅▅▅▄▄▄▄▄▄▄▃▃▃▃▃▃▂▂···········

Suggested 2                           |1 mi
  Ada        ██████▇▇▇▇▇▇▆▆▆▆▆▆▅▅▅▅▅▅▅▄▄▄▄▄▄▃▃▃▃▃▃▂▂▂··········
  Bea        ██████▇▇▇▇▇▇▆▆▆▆▆▆▅▅▅▅▅▅▄▄▄▄▄▄▄▃▃▃▃▃▃▂▂···········
