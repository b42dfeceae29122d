North: 1.86 mi, wind 15 km/h from the N, 6 runners in 2 teams
Every plan runs the same 5 races, from seed 1.

Runner  Sustainable pace  Reserve
Ada              6:25/mi    212 m
Bea              6:37/mi    172 m
Cleo             6:56/mi    200 m  assumed: add a much shorter or longer trial

Team scores (averages, and lower is better)
Plan      Score  Usually  Place  Wins  Against Together
Rest two      -        -      -     -  incomplete
Together    5.2      3-8    1.6   40%

Only Together has a team score, since every other plan rests too many.

A split is her average time from the start, with the reserve that she has left. The reserve is
low at 20%, and runs out if it's empty more than 50 m from the finish.
A range of places covers the middle 80% of the days on which it happened.

Target splits: Rest two
Runner       1 mi  Finish  Overall  Reserve low at  Runs out at
Cleo    6:58  23%   12:22      4.0  1.05-1.22 mi    never
Resting: Ada, Bea

Target splits: Together
Runner       1 mi  Finish  Overall  Reserve low at  Runs out at
Ada     6:35  40%   11:22      1.6  1.28-1.51 mi    never
Bea     6:43  33%   11:50      3.8  0.73-1.49 mi    never
Cleo    6:49  24%   12:13      5.8  1.07-1.25 mi    never

Average reserve from start to finish (· is low)
Hills     ▁▁▂▂▂▃▃▄▄▄▅▅▆▆▆▇▇██████▇▇▇▇▆▆▆▆▅▅▅▄▄▄▄▃▃▃▃▂▂▂▂▁▁▁▁
Abreast         2222

Rest two                            |1 mi
  Cleo    ███▇▇▇▆▆▆▆▅▅▅▅▄▄▄▃▃▃▃▃▃▃▂▂▂▂▂·····················

Together                            |1 mi
  Ada     ██████▇▇▇▇▇▇▆▆▆▆▆▅▅▅▄▄▄▄▄▄▄▄▃▃▃▃▃▃▃▂▂▂············
  Bea     ████▇▇▇▇▇▆▆▆▆▆▅▅▅▅▄▄▄▄▄▃▃▃▃▃▃▃▃▃▂▂▂···············
  Cleo    ███▇▇▇▇▆▆▆▅▅▅▅▄▄▄▄▃▃▃▃▃▃▃▂▂▂▂▂····················
