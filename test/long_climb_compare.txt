North: 3.11 mi, no wind, 6 runners in 2 teams
Every plan runs the same 40 races, from seed 1.

Runner  Sustainable pace  Reserve
Ada              6:25/mi    212 m
Bea              6:37/mi    172 m
Cleo             6:49/mi    146 m

Team scores (averages, and lower is better)
Plan       Score  Usually  Place  Wins  Against Own pace
Own pace    10.6     9-12    1.6   45%
Team pack   10.4     8-12    1.5   50%  better in 18%, worse in 0%

Team pack scores best, 0.20 points lower than Own pace on average.

A split is her average time from the start, with the reserve that she has left. The reserve is
low at 20%, and runs out if it's empty more than 50 m from the finish.
A range of places covers the middle 80% of the days on which it happened.

Target splits: Own pace
Runner       1 mi        2 mi        3 mi  Finish  Overall  Reserve low at  Runs out at
Ada     7:09  30%  13:48  10%  19:22   1%   19:58      1.5  1.00-1.28 mi    never
Bea     7:29  22%  14:27   8%  20:16   1%   20:53      3.8  0.79-1.19 mi    never
Cleo    7:44  22%  14:53   9%  20:50   1%   21:28      5.3  0.74-1.16 mi    never

Target splits: Team pack
Runner       1 mi        2 mi        3 mi  Finish  Overall  Reserve low at  Runs out at
Ada     7:39  83%  13:56  21%  19:25   2%   20:00      1.5  1.47-2.33 mi    never
Bea     7:40  57%  14:26  12%  20:13   1%   20:50      3.7  0.99-1.65 mi    0.93 mi on 3% of days
Cleo    7:39  22%  14:49   9%  20:45   1%   21:23      5.3  0.75-1.16 mi    never

Average reserve from start to finish (· is low)
Hills      ▁▁▁▂▂▂▃▃▃▄▄▄▅▅▅▆▆▆▇▇▇███████▇▇▇▆▆▆▅▅▅▄▄▄▃▃▃▂▂▂▁▁▁▁

Own pace                   |1 mi           |2 mi           |3 mi
  Ada      ██▇▇▇▆▆▆▅▅▅▄▄▄▃▃▃▂▂·······························
  Bea      ██▇▇▆▆▆▅▅▄▄▃▃▃▂▂··································
  Cleo     ██▇▇▆▆▆▅▅▄▄▃▃▃▂▂··································

Team pack                  |1 mi           |2 mi           |3 mi
  Ada      ███████████▇▇▇▇▇▇▆▆▅▅▄▄▃▃▃▃▃▂▂▂▂··················
  Bea      ████▇▇▇▇▆▆▆▆▆▅▅▅▅▄▄▃▃▃▂···························
  Cleo     ██▇▇▆▆▆▅▅▄▄▃▃▃▃▂··································
