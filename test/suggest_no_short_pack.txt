Add this to your plans:
{"name": "Suggested", "packs": [{"runners": ["Ada", "Bea"], "pacer": "Ada", "until": "1 km"}]}

North: 1.24 mi, wind 10 mph from the N, 4 runners in 2 teams
Every plan runs the same 30 races, from seed 1.

Runner  Sustainable pace  Reserve
Ada              6:44/mi    200 m  assumed: add a much shorter or longer trial
Bea              6:45/mi    200 m  assumed: add a much shorter or longer trial

Team scores (averages, and lower is better)
Plan       Score  Usually  Place  Wins  Against Own pace
Own pace     4.0      4-4    1.0  100%
Suggested    3.0      3-3    1.0  100%  better in 100%, worse in 0%

Suggested scores best, 1.00 points lower than Own pace on average.

A split is her average time from the start, with the reserve that she has left. The reserve is
low at 20%, and runs out if it's empty more than 50 m from the finish.
A range of places covers the middle 80% of the days on which it happened.

Target splits: Own pace
Runner       50 m       1 km  Finish  Overall  Reserve low at  Runs out at
Ada     0:12  97%  4:07  50%    8:13      1.0  1.00 mi         never
Bea     0:12  97%  4:07  50%    8:13      3.0  1.00 mi         never

Target splits: Suggested
Runner       50 m       1 km  Finish  Overall  Reserve low at  Runs out at
Ada     0:12  97%  4:07  50%    8:03      2.0  1.01 mi         never
Bea     0:13  99%  4:07  76%    8:01      1.0  1.08 mi         never

Average reserve from start to finish (· is low)
Hills      ▁▁▁▁▁▁▁▁▁▁▁▁▁▁▁▁▁▁▁▁▁▁▁▁▁▁▁▁▁▁▁▁▁▁▁▁▁▁▁▁▁▁▁▁▁▁▁▁▁▁

Own pace    |50 m                  |1 km
  Ada      ██████▇▇▇▇▇▇▆▆▆▆▆▆▅▅▅▅▅▅▄▄▄▄▄▄▄▃▃▃▃▃▃▂▂···········
  Bea      ██████▇▇▇▇▇▇▆▆▆▆▆▆▅▅▅▅▅▅▄▄▄▄▄▄▄▃▃▃▃▃▃▂▂···········

Suggested   |50 m                  |1 km
  Ada      ██████▇▇▇▇▇▇▆▆▆▆▆▆▅▅▅▅▅▅▄▄▄▄▄▄▄▃▃▃▃▃▃▂▂▂··········
  Bea      █████████████▇▇▇▇▇▇▇▇▇▇▇▇▆▆▆▆▅▅▅▅▄▄▄▄▃▃▃▃▂▂·······
