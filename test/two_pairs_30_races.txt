North: 1.86 mi, no wind, 4 runners in 2 teams
Every plan runs the same 30 races, from seed 1.

Runner  Sustainable pace  Reserve
Ada              6:25/mi    212 m
Bea              7:07/mi    175 m

Team scores (averages, and lower is better)
Plan      Score  Usually  Place  Wins  Against Own pace
Own pace    5.2      5-6    1.2   80%
Together    5.6      5-6    1.6   43%  better in 0%, worse in 37%

Own pace scores best, 0.43 points lower than Together on average.

A split is her average time from the start, with the reserve that she has left. The reserve is
low at 20%, and runs out if it's empty more than 50 m from the finish.
A range of places covers the middle 80% of the days on which it happened.

Target splits: Own pace
Runner       1 mi  Finish  Overall  Reserve low at  Runs out at
Ada     5:58  46%   11:07      1.2  1.46-1.53 mi    never
Bea     6:43  46%   12:31      4.0  1.44-1.53 mi    never

Target splits: Together
Runner       1 mi  Finish  Overall  Reserve low at  Runs out at
Ada     6:37  98%   11:24      1.6  1.74 mi         never
Bea     6:37  46%   12:24      4.0  1.45-1.54 mi    never

Average reserve from start to finish (· is low)
Hills     ▁▁▁▁▁▁▁▁▁▁▁▁▁▁▁▁▁▁▁▁▁▁▁▁▁▁▁▁▁▁▁▁▁▁▁▁▁▁▁▁▁▁▁▁▁▁▁▁▁▁

Own pace                            |1 mi
  Ada     ██████▇▇▇▇▇▇▆▆▆▆▆▆▅▅▅▅▅▅▅▄▄▄▄▄▄▃▃▃▃▃▃▂▂▂··········
  Bea     ██████▇▇▇▇▇▇▆▆▆▆▆▆▅▅▅▅▅▅▄▄▄▄▄▄▄▃▃▃▃▃▃▂▂···········

Together                            |1 mi
  Ada     ███████████████████████████████████▇▇▆▆▅▅▄▄▃▃▂····
  Bea     ██████▇▇▇▇▇▇▆▆▆▆▆▆▅▅▅▅▅▅▄▄▄▄▄▄▄▃▃▃▃▃▃▂▂▂··········
