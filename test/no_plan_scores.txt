North: 1.86 mi, wind 15 km/h from the N, 6 runners in 2 teams
Every plan runs the same 10 races, from seed 1.

Runner  Sustainable pace  Reserve
Ada              6:25/mi    212 m
Bea              6:37/mi    172 m
Cleo             6:56/mi    200 m  assumed: add a much shorter or longer trial

North has 3 runners and needs 5 to score, so no plan has a team score.

A split is her average time from the start, with the reserve that she has left. The reserve is
low at 20%, and runs out if it's empty more than 50 m from the finish.
A range of places covers the middle 80% of the days on which it happened.

Target splits: Together
Runner       1 mi  Finish  Overall  Reserve low at  Runs out at
Ada     6:32  43%   11:16      1.3  1.39-1.52 mi    never
Bea     6:41  33%   11:46      3.4  1.13-1.48 mi    never
Cleo    6:46  26%   12:04      5.5  1.08-1.34 mi    never

Average reserve from start to finish (· is low)
Hills     ▁▁▂▂▂▃▃▄▄▄▅▅▆▆▆▇▇██████▇▇▇▇▆▆▆▆▅▅▅▄▄▄▄▃▃▃▃▂▂▂▂▁▁▁▁
Abreast         2222

Together                            |1 mi
  Ada     ███████▇▇▇▇▇▇▇▆▆▆▆▅▅▅▅▄▄▄▄▄▄▄▃▃▃▃▃▃▃▂▂▂···········
  Bea     █████▇▇▇▇▇▆▆▆▆▅▅▅▅▄▄▄▄▄▃▃▃▃▃▃▃▃▃▂▂▂▂··············
  Cleo    ███▇▇▇▇▆▆▆▆▅▅▅▅▄▄▄▄▃▃▃▃▃▃▃▃▃▂▂▂▂··················
