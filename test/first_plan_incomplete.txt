North: 1.86 mi, wind 15 km/h from the N, 6 runners in 2 teams
Every plan runs the same 40 races, from seed 1.

Runner  Sustainable pace  Reserve
Ada              6:25/mi    212 m
Bea              6:37/mi    172 m
Cleo             6:56/mi    200 m  assumed: add a much shorter or longer trial

Team scores (averages, and lower is better)
Plan      Score  Usually  Place  Wins  Against Own pace
Rest two      -        -      -     -  incomplete
Own pace    5.2      4-7    1.6   40%
Together    4.7      3-6    1.4   55%  better in 38%, worse in 3%

Together scores best, 0.53 points lower than Own pace on average.

A split is her average time from the start, with the reserve that she has left. The reserve is
low at 20%, and runs out if it's empty more than 50 m from the finish.
A range of places covers the middle 80% of the days on which it happened.

Target splits: Rest two
Runner       1 mi  Finish  Overall  Reserve low at  Runs out at
Cleo    6:57  24%   12:16      3.5  0.94-1.32 mi    never
Resting: Ada, Bea

Target splits: Own pace
Runner       1 mi  Finish  Overall  Reserve low at  Runs out at
Ada     6:29  25%   11:23      1.6  1.02-1.28 mi    never
Bea     6:40  20%   11:51      3.9  0.72-1.26 mi    never
Cleo    6:59  24%   12:18      5.4  0.86-1.30 mi    never

Target splits: Together
Runner       1 mi  Finish  Overall  Reserve low at  Runs out at
Ada     6:34  41%   11:20      1.4  1.29-1.52 mi    never
Bea     6:42  35%   11:46      3.6  0.99-1.49 mi    never
Cleo    6:47  25%   12:06      5.3  0.96-1.33 mi    never

Average reserve from start to finish (· is low)
Hills     ▁▁▂▂▂▃▃▄▄▄▅▅▆▆▆▇▇██████▇▇▇▇▆▆▆▆▅▅▅▄▄▄▄▃▃▃▃▂▂▂▂▁▁▁▁
Abreast         2222

Rest two                            |1 mi
  Cleo    ███▇▇▇▇▆▆▆▆▅▅▅▄▄▄▄▃▃▃▃▃▃▃▃▂▂▂▂····················

Own pace                            |1 mi
  Ada     ███▇▇▇▇▆▆▆▆▅▅▅▄▄▄▄▃▃▃▃▃▃▃▃▂▂▂▂▂···················
  Bea     ███▇▇▇▆▆▆▆▅▅▅▄▄▄▃▃▃▃▃▂▂▂▂▂▂·······················
  Cleo    ███▇▇▇▇▆▆▆▅▅▅▅▄▄▄▄▃▃▃▃▃▃▃▂▂▂▂▂····················

Together                            |1 mi
  Ada     ███████▇▇▇▇▇▇▆▆▆▆▅▅▅▅▄▄▄▄▄▄▄▃▃▃▃▃▃▃▂▂▂············
  Bea     █████▇▇▇▇▇▆▆▆▆▆▅▅▅▄▄▄▄▄▄▃▃▃▃▃▃▃▃▃▂▂▂··············
  Cleo    ███▇▇▇▇▆▆▆▆▅▅▅▅▄▄▄▃▃▃▃▃▃▃▃▃▂▂▂▂···················
