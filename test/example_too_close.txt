Riverside: 3.11 mi, wind 11 mph from the NW, 37 runners in 6 teams
Every plan runs the same 500 races, from seed 1.

Runner  Sustainable pace  Reserve
Ada              6:25/mi    212 m
Bea              6:37/mi    174 m
Cleo             6:54/mi    240 m
Dara             6:49/mi    146 m
Esme             6:56/mi    193 m
Faye             7:07/mi    175 m
Gwen             7:18/mi    200 m  assumed: add a much shorter or longer trial

Team scores (averages, and lower is better)
Plan       Score  Usually  Place  Wins  Against Own pace
Own pace    54.1    45-63    1.8   43%
Team pack   54.2    45-63    1.9   39%  better in 37%, worse in 46%
Rest Gwen   54.2    45-63    1.9   41%  better in 1%, worse in 4%

Own pace scores lowest, but it and Team pack are too close to call from these races.

A split is her average time from the start, with the reserve that she has left. The reserve is
low at 20%, and runs out if it's empty more than 50 m from the finish.
A range of places covers the middle 80% of the days on which it happened.

Target splits: Own pace
Runner       1 mi        2 mi        3 mi  Finish  Overall  Reserve low at  Runs out at
Ada     6:30  56%  12:35  34%  18:57   4%   19:39      3.5  2.28-2.46 mi    never
Bea     6:45  52%  13:05  31%  19:43   4%   20:26      8.7  2.23-2.39 mi    never
Cleo    6:58  58%  13:29  35%  20:17   4%   21:02     14.7  2.30-2.47 mi    never
Dara    7:01  52%  13:35  32%  20:27   4%   21:12     16.6  1.16-2.41 mi    never
Esme    7:03  56%  13:40  34%  20:34   4%   21:19     18.0  2.27-2.48 mi    never
Faye    7:17  55%  14:05  33%  21:12   4%   21:59     25.2  2.26-2.46 mi    never
Gwen    7:25  57%  14:21  34%  21:35   4%   22:22     29.0  2.27-2.49 mi    never

Target splits: Team pack
Runner       1 mi        2 mi        3 mi  Finish  Overall  Reserve low at  Runs out at
Ada     7:00  80%  13:02  49%  19:16   5%   19:57      4.7  2.56-2.71 mi    never
Bea     7:04  79%  13:20  49%  19:51   5%   20:34      9.5  2.50-2.72 mi    never
Cleo    7:07  78%  13:33  46%  20:15   5%   20:59     14.1  2.42-2.69 mi    never
Dara    7:08  75%  13:39  46%  20:26   5%   21:10     16.5  2.35-2.73 mi    never
Esme    7:09  75%  13:42  45%  20:31   5%   21:16     17.5  2.36-2.69 mi    never
Faye    7:14  64%  14:00  39%  21:05   4%   21:51     24.3  2.27-2.67 mi    never
Gwen    7:17  55%  14:13  33%  21:28   4%   22:15     28.4  2.26-2.46 mi    never

Target splits: Rest Gwen
Runner       1 mi        2 mi        3 mi  Finish  Overall  Reserve low at  Runs out at
Ada     6:30  56%  12:35  34%  18:57   4%   19:39      3.5  2.28-2.46 mi    never
Bea     6:45  52%  13:05  31%  19:43   4%   20:26      8.7  2.23-2.39 mi    never
Cleo    6:58  58%  13:29  35%  20:17   4%   21:02     14.6  2.30-2.47 mi    never
Dara    7:01  52%  13:35  32%  20:27   4%   21:12     16.6  1.16-2.41 mi    never
Esme    7:03  56%  13:40  34%  20:34   4%   21:19     17.9  2.27-2.48 mi    never
Faye    7:17  55%  14:06  33%  21:12   4%   21:59     24.8  2.25-2.46 mi    never
Resting: Gwen

Average reserve from start to finish (· is low)
Hills      ▁▁▁▁▁▂▂▂▂▂▂▂▂▂▂▄▅▇█████▆▅▄▃▂▁▁▁▁▁▁▁▁▃▅▅▅▄▃▂▁▁▁▁▁▁▁
Abreast         333           1111

Own pace                   |1 mi           |2 mi           |3 mi
  Ada      ████▇▇▇▇▇▆▆▆▆▆▅▅▅▄▄▄▄▄▄▄▄▄▄▄▄▃▃▃▃▃▃▃▂▂············
  Bea      ████▇▇▇▇▆▆▆▆▆▅▅▅▄▄▃▃▃▃▃▃▃▃▃▃▃▃▃▃▃▃▃▃▂·············
  Cleo     ████▇▇▇▇▇▇▆▆▆▆▆▅▅▄▄▄▄▄▄▄▄▄▄▄▄▄▃▃▃▃▃▃▂▂············
  Dara     ███▇▇▇▇▇▇▆▆▆▆▅▅▅▄▄▃▃▃▃▃▃▃▃▃▃▃▃▃▃▃▃▃▃▂·············
  Esme     ████▇▇▇▇▇▇▆▆▆▆▅▅▅▄▄▄▄▄▄▄▄▄▄▄▄▃▃▃▃▃▃▃▂▂············
  Faye     ████▇▇▇▇▇▆▆▆▆▆▅▅▄▄▄▄▄▃▃▃▃▃▃▃▃▃▃▃▃▃▃▃▂·············
  Gwen     ████▇▇▇▇▇▇▆▆▆▆▅▅▅▄▄▄▄▄▄▄▄▄▄▄▄▃▃▃▃▃▃▃▂▂············

Team pack                  |1 mi           |2 mi           |3 mi
  Ada      ██████████████▇▇▆▆▆▅▅▅▅▅▅▅▅▅▅▅▅▄▄▄▄▄▃▃▂▂▂▂········
  Bea      ██████████████▇▇▆▆▅▅▅▅▅▅▅▅▅▅▅▅▅▄▄▄▄▄▃▃▂▂▂▂········
  Cleo     █████████████▇▇▇▆▆▅▅▅▅▅▅▅▅▅▅▅▅▄▄▄▄▄▄▃▃▂▂▂·········
  Dara     █████████████▇▇▇▆▅▅▅▅▅▅▅▅▅▅▅▅▄▄▄▄▄▄▄▃▃▂▂▂·········
  Esme     ████████████▇▇▇▇▆▆▅▅▅▅▅▅▅▅▅▅▅▄▄▄▄▄▄▄▃▃▂▂▂·········
  Faye     ███████▇▇▇▇▇▇▆▆▆▅▅▄▄▄▄▄▄▄▄▄▄▄▄▄▄▄▃▃▃▃▂············
  Gwen     ████▇▇▇▇▇▆▆▆▆▆▅▅▅▄▄▄▄▄▃▃▃▃▃▃▃▃▃▃▃▃▃▃▂·············

Rest Gwen                  |1 mi           |2 mi           |3 mi
  Ada      ████▇▇▇▇▇▆▆▆▆▆▅▅▅▄▄▄▄▄▄▄▄▄▄▄▄▃▃▃▃▃▃▃▂▂············
  Bea      ████▇▇▇▇▆▆▆▆▆▅▅▅▄▄▃▃▃▃▃▃▃▃▃▃▃▃▃▃▃▃▃▃▂·············
  Cleo     ████▇▇▇▇▇▇▆▆▆▆▆▅▅▄▄▄▄▄▄▄▄▄▄▄▄▄▃▃▃▃▃▃▂▂············
  Dara     ███▇▇▇▇▇▇▆▆▆▆▅▅▅▄▄▃▃▃▃▃▃▃▃▃▃▃▃▃▃▃▃▃▃▂·············
  Esme     ████▇▇▇▇▇▇▆▆▆▆▅▅▅▄▄▄▄▄▄▄▄▄▄▄▄▃▃▃▃▃▃▃▂▂············
  Faye     ████▇▇▇▇▇▆▆▆▆▆▅▅▄▄▄▄▄▃▃▃▃▃▃▃▃▃▃▃▃▃▃▃▂·············
