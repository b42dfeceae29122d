North: 3.20 km, wind 12 mph from the N, 7 runners in 2 teams
Every plan runs the same 40 races, from seed 5.

Runner  Sustainable pace  Reserve
#1               4:06/km    200 m  assumed: add a much shorter or longer trial
#2               4:14/km    200 m  assumed: add a much shorter or longer trial
#3               4:19/km    200 m  assumed: add a much shorter or longer trial
#4               4:29/km    200 m  assumed: add a much shorter or longer trial

Team scores (averages, and lower is better)
Plan      Score  Usually  Place  Wins  Against Rest two
Rest two    6.0      6-6    2.0    0%
Everyone    5.0      5-5    1.0  100%  better in 100%, worse in 0%

Everyone scores best, 1.00 points lower than Rest two on average.

A split is her average time from the start, with the reserve that she has left. The reserve is
low at 20%, and runs out if it's empty more than 50 m from the finish.
A range of places covers the middle 80% of the days on which it happened.

Target splits: Rest two
Runner       1 km       2 km        3 km  Finish  Overall  Reserve low at  Runs out at
#2      4:15  75%  8:20  38%  12:11   6%   12:57      1.0  2.56 km         never
#4      4:31  59%  8:56  26%  13:05   4%   13:55      5.0  2.27 km         never
Resting: #1, #3

Target splits: Everyone
Runner       1 km       2 km        3 km  Finish  Overall  Reserve low at  Runs out at
#1      4:11  58%  8:12  25%  12:01   4%   12:46      2.0  2.26 km         never
#2      4:12  71%  8:14  35%  12:06   6%   12:53      3.0  2.51 km         never
#3      4:13  64%  8:22  30%  12:21   5%   13:09      5.0  2.39 km         never
#4      4:32  59%  8:56  25%  13:06   4%   13:56      7.0  2.26 km         never

Average reserve from start to finish (· is low)
Hills     ▁▁▁▁▁▁▁▁▁▁▁▁▁▁▁▁▁▁▁▁▁▁▁▁▁▁▁▁▁▁▁▁▁▁▁▁▁▁▁▁▁▁▁▁▁▁▁▁▁▁
Abreast       111111111111111

Rest two                 |1 km           |2 km          |3 km
  #2      █████▇▇▇▇▇▇▇▇▇▇▆▆▆▆▆▆▅▅▅▅▄▄▄▄▄▄▃▃▃▃▃▃▂▂···········
  #4      ████▇▇▇▇▇▆▆▆▆▆▅▅▅▅▄▄▄▄▄▃▃▃▃▃▃▃▃▂▂▂▂···············

Everyone                 |1 km           |2 km          |3 km
  #1      ████▇▇▇▇▇▆▆▆▆▆▅▅▅▅▄▄▄▄▄▃▃▃▃▃▃▃▃▂▂▂▂···············
  #2      █████▇▇▇▇▇▇▇▆▆▆▆▆▆▆▅▅▅▅▄▄▄▄▄▄▃▃▃▃▃▃▃▂▂▂···········
  #3      █████▇▇▇▇▇▆▆▆▆▆▆▅▅▅▅▅▄▄▄▄▄▃▃▃▃▃▃▃▃▂▂▂·············
  #4      ████▇▇▇▇▇▆▆▆▆▆▅▅▅▅▄▄▄▄▄▃▃▃▃▃▃▃▃▂▂▂▂···············
