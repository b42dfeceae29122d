North: 1.99 mi, wind 12 mph from the N, 7 runners in 2 teams
Every plan runs the same 30 races, from seed 1.

Runner  Sustainable pace  Reserve
Ada              6:36/mi    200 m  assumed: add a much shorter or longer trial
Bea              6:49/mi    200 m  assumed: add a much shorter or longer trial
Cleo             6:57/mi    200 m  assumed: add a much shorter or longer trial
Dara             7:13/mi    200 m  assumed: add a much shorter or longer trial

Team scores (averages, and lower is better)
Plan      Score  Usually  Place  Wins  Against Together
Together    3.0      3-3    1.0  100%
No Dara     3.0      3-3    1.0  100%  better in 0%, worse in 0%
Rest Bea    5.0      5-5    2.0    0%  better in 0%, worse in 100%

Together and No Dara score best, and are too close to call from these races.

A split is her average time from the start, with the reserve that she has left. The reserve is
low at 20%, and runs out if it's empty more than 50 m from the finish.
A range of places covers the middle 80% of the days on which it happened.

Target splits: Together
Runner       1 mi  Finish  Overall  Reserve low at  Runs out at
Ada     6:55  61%   12:45      1.0  1.66 mi         never
Bea     6:55  81%   12:47      2.0  1.75 mi         never
Cleo    6:55  65%   13:03      4.0  1.69 mi         never
Dara    6:55  36%   13:31      7.0  1.44 mi         never

Target splits: No Dara
Runner       1 mi  Finish  Overall  Reserve low at  Runs out at
Ada     6:40  25%   12:48      2.0  1.21 mi         never
Bea     6:41  53%   12:47      1.0  1.62 mi         never
Cleo    6:41  36%   13:03      5.0  1.45 mi         never
Resting: Dara

Target splits: Rest Bea
Runner       1 mi  Finish  Overall  Reserve low at  Runs out at
Ada     6:44  33%   12:48      1.0  1.40 mi         never
Cleo    6:44  36%   13:07      4.0  1.44 mi         never
Dara    7:19  34%   13:56      6.0  1.41 mi         never
Resting: Bea

Average reserve from start to finish (· is low)
Hills     ▁▁▁▁▁▁▁▁▁▁▁▁▁▁▁▁▁▁▁▁▁▁▁▁▁▁▁▁▁▁▁▁▁▁▁▁▁▁▁▁▁▁▁▁▁▁▁▁▁▁

Together                           |1 mi
  Ada     ██████████▇▇▇▇▇▇▇▆▆▆▆▆▆▆▅▅▅▅▅▄▄▄▄▄▃▃▃▃▃▂▂·········
  Bea     ████████████████▇▇▇▇▇▇▇▇▇▇▆▆▆▆▅▅▅▅▄▄▄▄▃▃▃▃▂·······
  Cleo    █████████▇▇▇▇▇▇▇▇▇▆▆▆▆▆▆▆▅▅▅▅▅▄▄▄▄▄▃▃▃▃▃▂▂········
  Dara    ████▇▇▇▇▇▆▆▆▆▆▅▅▅▅▅▄▄▄▄▄▃▃▃▃▃▃▃▃▂▂▂▂··············

No Dara                            |1 mi
  Ada     ████▇▇▇▇▆▆▆▆▅▅▅▅▄▄▄▄▃▃▃▃▃▂▂▂▂▂····················
  Bea     ██████▇▇▇▇▇▇▇▆▆▆▆▆▆▆▅▅▅▅▅▅▄▄▄▄▄▄▃▃▃▃▃▃▂▂··········
  Cleo    ████▇▇▇▇▇▆▆▆▆▆▅▅▅▅▅▄▄▄▄▄▃▃▃▃▃▃▃▃▂▂▂▂··············

Rest Bea                           |1 mi
  Ada     ████▇▇▇▇▇▆▆▆▆▆▅▅▅▅▄▄▄▄▄▃▃▃▃▃▃▃▃▂▂▂▂···············
  Cleo    ████▇▇▇▇▇▆▆▆▆▆▅▅▅▅▅▄▄▄▄▄▃▃▃▃▃▃▃▃▂▂▂▂··············
  Dara    ████▇▇▇▇▇▆▆▆▆▆▅▅▅▅▄▄▄▄▄▃▃▃▃▃▃▃▃▂▂▂▂···············
