Add this to your plans:
{"name": "Suggested", "packs": [{"runners": ["Ada", "Bea", "Cleo", "Dara"], "pacer": "Dara", "until": "1 mi"}]}

North: 1.99 mi, wind 8 mph from the N, 12 runners in 3 teams
Every plan runs the same 500 races, from seed 1.

Runner  Sustainable pace  Reserve
Bea              6:49/mi    200 m  assumed: add a much shorter or longer trial
Ada              6:36/mi    200 m  assumed: add a much shorter or longer trial
Dara             7:09/mi    200 m  assumed: add a much shorter or longer trial
Cleo             6:56/mi    200 m  assumed: add a much shorter or longer trial

Team scores (averages, and lower is better)
Plan       Score  Usually  Place  Wins  Against Own pace
Own pace    26.2    22-31    2.0   32%
Suggested   24.7    20-30    1.7   47%  better in 74%, worse in 7%

Suggested scores best, 1.47 points lower than Own pace on average.

A split is her average time from the start, with the reserve that she has left. The reserve is
low at 20%, and runs out if it's empty more than 50 m from the finish.
A range of places covers the middle 80% of the days on which it happened.

Target splits: Own pace
Runner       1 mi  Finish  Overall  Reserve low at  Runs out at
Bea     6:32  40%   12:45      5.2  1.41-1.57 mi    never
Ada     6:26  39%   12:27      2.8  1.40-1.55 mi    never
Dara    6:57  39%   13:29     10.6  1.40-1.56 mi    never
Cleo    6:42  40%   13:02      7.4  1.40-1.56 mi    never

Target splits: Suggested
Runner       1 mi  Finish  Overall  Reserve low at  Runs out at
Bea     6:46  78%   12:40      4.7  1.63-1.79 mi    never
Ada     6:45  74%   12:30      3.2  1.59-1.79 mi    never
Dara    6:45  41%   13:17     10.2  1.42-1.57 mi    never
Cleo    6:46  65%   12:52      6.6  1.50-1.77 mi    0.97 mi on <1% of days

Average reserve from start to finish (· is low)
Hills      ▁▁▁▁▁▁▁▁▁▁▁▁▁▁▁▁▁▁▁▁▁▁▁▁▁▁▁▁▁▁▁▁▁▁▁▁▁▁▁▁▁▁▁▁▁▁▁▁▁▁

Own pace                            |1 mi
  Bea      █████▇▇▇▇▇▆▆▆▆▆▅▅▅▅▅▅▄▄▄▄▄▃▃▃▃▃▃▃▃▂▂▂·············
  Ada      █████▇▇▇▇▇▆▆▆▆▆▅▅▅▅▅▄▄▄▄▄▄▃▃▃▃▃▃▃▃▂▂▂·············
  Dara     █████▇▇▇▇▇▆▆▆▆▆▅▅▅▅▅▄▄▄▄▄▄▃▃▃▃▃▃▃▃▂▂▂·············
  Cleo     █████▇▇▇▇▇▆▆▆▆▆▅▅▅▅▅▄▄▄▄▄▄▃▃▃▃▃▃▃▃▂▂▂·············

Suggested                           |1 mi
  Bea      ██████████████▇▇▇▇▇▇▇▇▇▇▇▇▆▆▆▆▅▅▅▅▄▄▄▄▃▃▃▂▂·······
  Ada      █████████████▇▇▇▇▇▇▇▇▇▇▇▆▆▆▆▆▅▅▅▅▄▄▄▄▃▃▃▃▂▂·······
  Dara     █████▇▇▇▇▇▆▆▆▆▆▅▅▅▅▅▅▄▄▄▄▄▄▃▃▃▃▃▃▃▂▂▂·············
  Cleo     █████████▇▇▇▇▇▇▇▇▇▆▆▆▆▆▆▆▆▅▅▅▅▄▄▄▄▄▃▃▃▃▃▂▂········
