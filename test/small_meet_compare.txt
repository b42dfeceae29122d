Reds: 1.24 mi, wind 8 mph from the N, 7 runners in 3 teams
Every plan runs the same 20 races, from seed 1.

Runner  Sustainable pace  Reserve
Ada              6:33/mi    207 m
Bea              6:52/mi    200 m  assumed: add a much shorter or longer trial
Cleo             7:23/mi    200 m  assumed: add a much shorter or longer trial

Team scores (averages, and lower is better)
Plan      Score  Usually  Place  Wins  Against Own pace
Own pace    4.8      4-7    1.4   55%
Pack        4.3      3-6    1.4   60%  better in 45%, worse in 0%

Too few races to name a best plan: run at least 30.

A split is her average time from the start, with the reserve that she has left. The reserve is
low at 20%, and runs out if it's empty more than 50 m from the finish.
A range of places covers the middle 80% of the days on which it happened.

Target splits: Own pace
Runner       1 mi  Finish  Overall  Reserve low at  Runs out at
Ada     6:07  13%    7:28      2.4  0.81-0.89 mi    never
Bea     6:25  13%    7:50      4.5  0.79-0.89 mi    never
Cleo    6:56  12%    8:27      6.9  0.78-0.90 mi    never

Target splits: Pack
Runner       1 mi  Finish  Overall  Reserve low at  Runs out at
Ada     6:15  29%    7:28      2.4  1.00-1.11 mi    never
Bea     6:24  26%    7:42      4.0  1.01-1.10 mi    never
Cleo    6:44  13%    8:15      6.8  0.82-0.91 mi    never

Average reserve from start to finish (· is low)
Hills     ▁▁▁▂▂▂▃▃▃▄▄▄▅▅▅▆▆▆▇▇▇███████▇▇▇▆▆▆▅▅▅▄▄▄▃▃▃▂▂▂▁▁▁▁
Abreast          111

Own pace                                          |1 mi
  Ada     ████▇▇▇▇▇▆▆▆▆▅▅▅▅▅▄▄▄▄▄▃▃▃▃▃▃▃▂▂▂▂················
  Bea     ████▇▇▇▇▇▆▆▆▆▆▅▅▅▅▄▄▄▄▄▃▃▃▃▃▃▃▂▂▂▂················
  Cleo    ████▇▇▇▇▇▆▆▆▆▅▅▅▅▅▄▄▄▄▃▃▃▃▃▃▃▃▂▂▂▂················

Pack                                              |1 mi
  Ada     █████████████▇▇▇▇▇▇▇▇▇▇▇▆▆▆▆▅▅▅▅▅▄▄▄▄▃▃▃▃▂▂·······
  Bea     ██████████▇▇▇▇▇▇▇▇▇▇▆▆▆▆▆▆▆▅▅▅▅▄▄▄▄▄▃▃▃▃▂▂········
  Cleo    ████▇▇▇▇▇▆▆▆▆▆▅▅▅▅▄▄▄▄▄▃▃▃▃▃▃▃▃▂▂▂▂···············
