Add this to your plans:
{"name": "Suggested", "packs": [{"runners": ["#2", "#4"], "pacer": "#2", "until": "1600 m"}, {"runners": ["#1", "#3"], "pacer": "#1", "until": "1600 m"}]}

North: 3.20 km, wind 20 mph from the N, 13 runners in 3 teams
Every plan runs the same 10 races, from seed 3.

Runner  Sustainable pace  Reserve
#1               4:37/km    200 m  assumed: add a much shorter or longer trial
#2               3:57/km    200 m  assumed: add a much shorter or longer trial
#3               4:41/km    200 m  assumed: add a much shorter or longer trial
#4               4:01/km    200 m  assumed: add a much shorter or longer trial
#5               4:42/km    200 m  assumed: add a much shorter or longer trial

Team scores (averages, and lower is better)
Plan       Score  Usually  Place  Wins  Against Own pace
Own pace    16.0    14-18    2.1   30%
Suggested   12.1    10-13    1.1   90%  better in 100%, worse in 0%

Too few races to name a best plan: run at least 30.

A split is her average time from the start, with the reserve that she has left. The reserve is
low at 20%, and runs out if it's empty more than 50 m from the finish.
A range of places covers the middle 80% of the days on which it happened.

Target splits: Own pace
Runner      800 m     1600 m  Finish  Overall  Reserve low at  Runs out at
#1      4:03  58%  8:04  19%   14:53      9.9  1.48-1.65 km    never
#2      3:29  58%  6:56  20%   12:47      3.2  1.38-1.84 km    never
#3      4:03  59%  8:05  19%   14:59     10.6  1.44-1.68 km    never
#4      3:29  59%  6:58  20%   12:51      4.1  1.53-1.73 km    never
#5      4:03  60%  8:04  20%   14:59     10.8  1.50-1.81 km    never

Target splits: Suggested
Runner      800 m     1600 m  Finish  Overall  Reserve low at  Runs out at
#1      4:02  58%  8:03  19%   14:53     10.5  1.48-1.66 km    never
#2      3:29  58%  6:57  20%   12:47      3.7  1.38-1.84 km    never
#3      4:02  90%  8:04  79%   14:25      7.1  2.74-2.86 km    never
#4      3:30  94%  6:57  85%   12:18      1.3  2.80-2.86 km    never
#5      4:02  60%  8:03  20%   14:58     11.4  1.50-1.81 km    never

Average reserve from start to finish (· is low)
Hills      ▁▁▁▁▁▁▁▁▁▁▁▁▁▁▁▁▁▁▁▁▁▁▁▁▁▁▁▁▁▁▁▁▁▁▁▁▁▁▁▁▁▁▁▁▁▁▁▁▁▁

Own pace               |800 m      |1600 m
  #1       ███▇▇▇▇▆▆▆▆▅▅▅▄▄▄▄▃▃▃▃▂▂··························
  #2       ███▇▇▇▇▆▆▆▆▅▅▅▄▄▄▄▃▃▃▃▂▂··························
  #3       ███▇▇▇▇▆▆▆▆▅▅▅▅▄▄▄▃▃▃▃▂▂··························
  #4       ███▇▇▇▇▆▆▆▆▅▅▅▅▄▄▄▄▃▃▃▃▂··························
  #5       ███▇▇▇▇▆▆▆▆▅▅▅▅▄▄▄▄▃▃▃▃▂▂·························

Suggested              |800 m      |1600 m
  #1       ███▇▇▇▇▆▆▆▆▅▅▅▄▄▄▄▃▃▃▃▂▂··························
  #2       ███▇▇▇▇▆▆▆▆▅▅▅▄▄▄▄▃▃▃▃▂▂··························
  #3       ████████████████▇▇▇▇▇▇▇▇▇▇▆▆▆▆▅▅▅▅▄▄▄▄▃▃▃▃▂·······
  #4       █████████████████████▇▇▇▇▇▇▆▆▆▆▅▅▅▅▄▄▄▃▃▃▃▂▂······
  #5       ████▇▇▇▆▆▆▆▅▅▅▅▄▄▄▄▃▃▃▃▂▂·························
