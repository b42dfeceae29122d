Add this to your plans:
{"name": "Suggested", "packs": [{"runners": ["Ada", "Bea"], "pacer": "Ada", "until": "1 mi"}]}

North: 1.99 mi, wind 12 mph from the N, 7 runners in 2 teams
Every plan runs the same 30 races, from seed 1.

Runner  Sustainable pace  Reserve
Ada              6:36/mi    200 m  assumed: add a much shorter or longer trial
Bea              6:49/mi    200 m  assumed: add a much shorter or longer trial
Cleo             6:57/mi    200 m  assumed: add a much shorter or longer trial
Dara             7:13/mi    200 m  assumed: add a much shorter or longer trial

Team scores (averages, and lower is better)
Plan       Score  Usually  Place  Wins  Against Own pace
Own pace     4.0      4-4    1.0  100%
Rest Ada     6.0      6-6    2.0    0%  better in 0%, worse in 100%
Suggested    3.0      3-3    1.0  100%  better in 100%, worse in 0%

Suggested scores best, 1.00 points lower than Own pace on average.

A split is her average time from the start, with the reserve that she has left. The reserve is
low at 20%, and runs out if it's empty more than 50 m from the finish.
A range of places covers the middle 80% of the days on which it happened.

Target splits: Own pace
Runner       1 mi  Finish  Overall  Reserve low at  Runs out at
Ada     6:44  33%   12:48      1.0  1.40 mi         never
Bea     6:44  35%   12:59      3.0  1.43 mi         never
Cleo    6:44  36%   13:07      5.0  1.44 mi         never
Dara    7:19  34%   13:56      7.0  1.41 mi         never

Target splits: Rest Ada
Runner       1 mi  Finish  Overall  Reserve low at  Runs out at
Bea     6:49  34%   13:05      2.0  1.42 mi         never
Cleo    6:50  35%   13:12      4.0  1.43 mi         never
Dara    7:18  34%   13:55      6.0  1.41 mi         never
Resting: Ada

Target splits: Suggested
Runner       1 mi  Finish  Overall  Reserve low at  Runs out at
Ada     6:44  33%   12:48      2.0  1.40 mi         never
Bea     6:45  60%   12:47      1.0  1.66 mi         never
Cleo    6:44  36%   13:07      5.0  1.44 mi         never
Dara    7:19  34%   13:56      7.0  1.41 mi         never

Average reserve from start to finish (· is low)
Hills      ▁▁▁▁▁▁▁▁▁▁▁▁▁▁▁▁▁▁▁▁▁▁▁▁▁▁▁▁▁▁▁▁▁▁▁▁▁▁▁▁▁▁▁▁▁▁▁▁▁▁

Own pace                            |1 mi
  Ada      ████▇▇▇▇▇▆▆▆▆▆▅▅▅▅▄▄▄▄▄▃▃▃▃▃▃▃▃▂▂▂▂···············
  Bea      ████▇▇▇▇▇▆▆▆▆▆▅▅▅▅▅▄▄▄▄▄▃▃▃▃▃▃▃▃▂▂▂···············
  Cleo     ████▇▇▇▇▇▆▆▆▆▆▅▅▅▅▅▄▄▄▄▄▃▃▃▃▃▃▃▃▂▂▂▂··············
  Dara     ████▇▇▇▇▇▆▆▆▆▆▅▅▅▅▄▄▄▄▄▃▃▃▃▃▃▃▃▂▂▂▂···············

Rest Ada                            |1 mi
  Bea      ████▇▇▇▇▇▆▆▆▆▆▅▅▅▅▅▄▄▄▄▃▃▃▃▃▃▃▃▂▂▂▂···············
  Cleo     ████▇▇▇▇▇▆▆▆▆▆▅▅▅▅▅▄▄▄▄▄▃▃▃▃▃▃▃▃▂▂▂···············
  Dara     ████▇▇▇▇▇▆▆▆▆▆▅▅▅▅▄▄▄▄▄▃▃▃▃▃▃▃▃▂▂▂▂···············

Suggested                           |1 mi
  Ada      ████▇▇▇▇▇▆▆▆▆▆▅▅▅▅▄▄▄▄▄▃▃▃▃▃▃▃▃▂▂▂▂···············
  Bea      ███████▇▇▇▇▇▇▇▇▆▆▆▆▆▆▆▆▅▅▅▅▅▅▄▄▄▄▄▃▃▃▃▃▂▂·········
  Cleo     ████▇▇▇▇▇▆▆▆▆▆▅▅▅▅▅▄▄▄▄▄▃▃▃▃▃▃▃▃▂▂▂▂··············
  Dara     ████▇▇▇▇▇▆▆▆▆▆▅▅▅▅▄▄▄▄▄▃▃▃▃▃▃▃▃▂▂▂▂···············
