North: 1.86 mi, no wind, 4 runners in 2 teams
Every plan runs the same 29 races, from seed 1.

Runner  Sustainable pace  Reserve
Ada              6:25/mi    212 m
Bea              7:07/mi    175 m

Team scores (averages, and lower is better)
Plan      Score  Usually  Place  Wins  Against Own pace
Own pace    5.2      5-6    1.2   79%
Together    5.6      5-6    1.6   41%  better in 0%, worse in 38%

Too few races to name a best plan: run at least 30.

A split is her average time from the start, with the reserve that she has left. The reserve is
low at 20%, and runs out if it's empty more than 50 m from the finish.
A range of places covers the middle 80% of the days on which it happened.

Target splits: Own pace
Runner       1 mi  Finish  Overall  Reserve low at  Runs out at
Ada     5:58  46%   11:07      1.2  1.45-1.53 mi    never
Bea     6:43  46%   12:31      4.0  1.44-1.54 mi    never

Target splits: Together
Runner       1 mi  Finish  Overall  Reserve low at  Runs out at
Ada     6:37  98%   11:24      1.7  1.72-1.74 mi    never
Bea     6:37  46%   12:24      4.0  1.45-1.54 mi    never

Average reserve from start to finish (· is low)
Hills     ▁▁▁▁▁▁▁▁▁▁▁▁▁▁▁▁▁▁▁▁▁▁▁▁▁▁▁▁▁▁▁▁▁▁▁▁▁▁▁▁▁▁▁▁▁▁▁▁▁▁

Own pace                            |1 mi
  Ada     ██████▇▇▇▇▇▇▆▆▆▆▆▆▅▅▅▅▅▅▅▄▄▄▄▄▄▃▃▃▃▃▃▂▂▂··········
  Bea     ██████▇▇▇▇▇▇▆▆▆▆▆▆▅▅▅▅▅▅▄▄▄▄▄▄▄▃▃▃▃▃▃▂▂···········

Together                            |1 mi
  Ada     ███████████████████████████████████▇▇▆▆▅▅▄▄▃▃▂····
  Bea     ██████▇▇▇▇▇▇▆▆▆▆▆▆▅▅▅▅▅▅▄▄▄▄▄▄▄▃▃▃▃▃▃▂▂▂··········
