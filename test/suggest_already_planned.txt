The search chose a plan that you already have: Team pack.

North: 1.99 mi, wind 8 mph from the N, 12 runners in 3 teams
Every plan runs the same 50 races, from seed 1.

Runner  Sustainable pace  Reserve
Bea              6:49/mi    200 m  assumed: add a much shorter or longer trial
Ada              6:36/mi    200 m  assumed: add a much shorter or longer trial
Dara             7:09/mi    200 m  assumed: add a much shorter or longer trial
Cleo             6:56/mi    200 m  assumed: add a much shorter or longer trial

Team scores (averages, and lower is better)
Plan       Score  Usually  Place  Wins  Against Own pace
Own pace    26.1    22-30    2.0   40%
Chase Ada   24.7    19-30    1.8   44%  better in 68%, worse in 8%
Team pack   24.9    20-30    1.8   44%  better in 70%, worse in 10%

Chase Ada and Team pack score best, and are too close to call from these races.

A split is her average time from the start, with the reserve that she has left. The reserve is
low at 20%, and runs out if it's empty more than 50 m from the finish.
A range of places covers the middle 80% of the days on which it happened.

Target splits: Own pace
Runner       1 mi  Finish  Overall  Reserve low at  Runs out at
Bea     6:32  41%   12:45      5.0  1.44-1.56 mi    never
Ada     6:26  38%   12:31      3.4  1.38-1.54 mi    never
Dara    6:56  40%   13:27     10.2  1.41-1.56 mi    never
Cleo    6:43  40%   13:02      7.4  1.41-1.55 mi    never

Target splits: Chase Ada
Runner       1 mi  Finish  Overall  Reserve low at  Runs out at
Bea     6:27  43%   12:38      4.5  1.27-1.67 mi    never
Ada     6:26  38%   12:31      3.6  1.38-1.54 mi    never
Dara    6:32  12%   13:32     10.0  0.69-1.35 mi    0.83-0.99 mi on 48% of days
Cleo    6:27  29%   12:54      6.6  0.85-1.60 mi    0.92-0.98 mi on 6% of days

Target splits: Team pack
Runner       1 mi  Finish  Overall  Reserve low at  Runs out at
Bea     6:45  79%   12:39      4.5  1.65-1.79 mi    never
Ada     6:44  69%   12:34      4.0  1.50-1.77 mi    never
Dara    6:45  41%   13:16      9.9  1.43-1.57 mi    never
Cleo    6:45  65%   12:52      6.5  1.50-1.76 mi    never

Average reserve from start to finish (· is low)
Hills      ▁▁▁▁▁▁▁▁▁▁▁▁▁▁▁▁▁▁▁▁▁▁▁▁▁▁▁▁▁▁▁▁▁▁▁▁▁▁▁▁▁▁▁▁▁▁▁▁▁▁

Own pace                            |1 mi
  Bea      █████▇▇▇▇▇▆▆▆▆▆▆▅▅▅▅▅▄▄▄▄▄▃▃▃▃▃▃▃▃▂▂▂·············
  Ada      ████▇▇▇▇▇▆▆▆▆▆▅▅▅▅▅▅▄▄▄▄▄▃▃▃▃▃▃▃▃▂▂▂··············
  Dara     █████▇▇▇▇▇▆▆▆▆▆▅▅▅▅▅▄▄▄▄▄▄▃▃▃▃▃▃▃▃▂▂▂·············
  Cleo     █████▇▇▇▇▇▆▆▆▆▆▅▅▅▅▅▄▄▄▄▄▄▃▃▃▃▃▃▃▃▂▂▂·············

Chase Ada                           |1 mi
  Bea      █████▇▇▇▇▇▇▆▆▆▆▆▅▅▅▅▅▄▄▄▄▄▄▄▃▃▃▃▃▃▃▂▂▂············
  Ada      ████▇▇▇▇▇▆▆▆▆▆▅▅▅▅▅▅▄▄▄▄▄▃▃▃▃▃▃▃▃▂▂▂··············
  Dara     ███▇▇▇▆▆▆▆▅▅▅▄▄▄▃▃▃▃▂·····························
  Cleo     ████▇▇▇▇▇▆▆▆▆▅▅▅▅▄▄▄▄▄▃▃▃▃▃▃▃▂▂▂▂·················

Team pack                           |1 mi
  Bea      ███████████████▇▇▇▇▇▇▇▇▇▇▇▆▆▆▆▅▅▅▅▄▄▄▄▃▃▃▃▂·······
  Ada      ███████████▇▇▇▇▇▇▇▇▇▆▆▆▆▆▆▆▅▅▅▅▄▄▄▄▄▃▃▃▃▂▂········
  Dara     █████▇▇▇▇▇▆▆▆▆▆▆▅▅▅▅▅▄▄▄▄▄▄▃▃▃▃▃▃▃▂▂▂·············
  Cleo     █████████▇▇▇▇▇▇▇▇▇▆▆▆▆▆▆▆▆▅▅▅▅▄▄▄▄▄▃▃▃▃▃▂▂········
