Add this to your plans:
{"name": "Suggested", "packs": [{"runners": ["Ada", "Bea", "Cleo", "Dara"], "pacer": "Ada", "until": "1 mi"}]}

North: 1.99 mi, wind 8 mph from the N, 12 runners in 3 teams
Every plan runs the same 100 races, from seed 1.

Runner  Sustainable pace  Reserve
Bea              6:49/mi    200 m  assumed: add a much shorter or longer trial
Ada              6:36/mi    200 m  assumed: add a much shorter or longer trial
Dara             7:09/mi    200 m  assumed: add a much shorter or longer trial
Cleo             6:56/mi    200 m  assumed: add a much shorter or longer trial

Team scores (averages, and lower is better)
Plan       Score  Usually  Place  Wins  Against Own pace
Own pace    26.5    22-31    2.0   34%
Suggested   25.0    19-31    1.8   46%  better in 72%, worse in 9%

Suggested scores best, 1.52 points lower than Own pace on average.

A split is her average time from the start, with the reserve that she has left. The reserve is
low at 20%, and runs out if it's empty more than 50 m from the finish.
A range of places covers the middle 80% of the days on which it happened.

Target splits: Own pace
Runner       1 mi  Finish  Overall  Reserve low at  Runs out at
Bea     6:32  40%   12:46      5.4  1.42-1.56 mi    never
Ada     6:25  39%   12:28      3.1  1.41-1.55 mi    never
Dara    6:56  40%   13:26     10.3  1.43-1.56 mi    never
Cleo    6:42  39%   13:02      7.7  1.40-1.55 mi    never

Target splits: Suggested
Runner       1 mi  Finish  Overall  Reserve low at  Runs out at
Bea     6:26  40%   12:39      4.8  0.96-1.67 mi    0.96 mi on 1% of days
Ada     6:25  39%   12:28      3.3  1.40-1.55 mi    never
Dara    6:30  11%   13:29     10.0  0.70-1.35 mi    0.84-0.99 mi on 44% of days
Cleo    6:26  28%   12:55      6.8  0.83-1.60 mi    0.88-1.00 mi on 8% of days

Average reserve from start to finish (· is low)
Hills      ▁▁▁▁▁▁▁▁▁▁▁▁▁▁▁▁▁▁▁▁▁▁▁▁▁▁▁▁▁▁▁▁▁▁▁▁▁▁▁▁▁▁▁▁▁▁▁▁▁▁

Own pace                            |1 mi
  Bea      █████▇▇▇▇▇▆▆▆▆▆▅▅▅▅▅▅▄▄▄▄▄▃▃▃▃▃▃▃▃▂▂▂·············
  Ada      █████▇▇▇▇▇▆▆▆▆▆▅▅▅▅▅▄▄▄▄▄▄▃▃▃▃▃▃▃▃▂▂▂·············
  Dara     █████▇▇▇▇▇▆▆▆▆▆▅▅▅▅▅▅▄▄▄▄▄▃▃▃▃▃▃▃▃▂▂▂·············
  Cleo     █████▇▇▇▇▇▆▆▆▆▆▅▅▅▅▅▄▄▄▄▄▄▃▃▃▃▃▃▃▃▂▂▂·············

Suggested                           |1 mi
  Bea      █████▇▇▇▇▇▇▆▆▆▆▆▅▅▅▅▅▄▄▄▄▄▃▃▃▃▃▃▃▃▂▂▂·············
  Ada      █████▇▇▇▇▇▆▆▆▆▆▅▅▅▅▅▄▄▄▄▄▄▃▃▃▃▃▃▃▃▂▂▂·············
  Dara     ███▇▇▇▇▆▆▆▅▅▅▄▄▄▃▃▃▃▂·····························
  Cleo     ████▇▇▇▇▇▆▆▆▆▅▅▅▅▄▄▄▄▃▃▃▃▃▃▂▂▂▂▂··················
