Riverside: 3.11 mi, wind 12 mph from the NW, 37 runners in 6 teams
Every plan runs the same 500 races, from seed 1.

Runner  Sustainable pace  Reserve
Ada              6:25/mi    212 m
Bea              6:37/mi    174 m
Cleo             6:54/mi    240 m
Dara             6:49/mi    146 m
Esme             6:56/mi    193 m
Faye             7:07/mi    175 m
Gwen             7:18/mi    200 m  assumed: add a much shorter or longer trial

Team scores (averages, and lower is better)
Plan         Score  Usually  Place  Wins  Against Own pace
Own pace      54.1    45-63    1.8   43%
Team pack     53.3    44-63    1.8   45%  better in 52%, worse in 36%
Middle pack   53.4    44-63    1.8   44%  better in 53%, worse in 25%
Chase Ada     51.9    41-62    1.7   51%  better in 69%, worse in 21%

Chase Ada scores best, 1.39 points lower than Team pack on average.

A split is her average time from the start, with the reserve that she has left. The reserve is
low at 20%, and runs out if it's empty more than 50 m from the finish.
A range of places covers the middle 80% of the days on which it happened.

Target splits: Own pace
Runner       1 mi        2 mi        3 mi  Finish  Overall  Reserve low at  Runs out at
Ada     6:33  55%  12:38  34%  19:01   4%   19:43      3.5  2.28-2.48 mi    never
Bea     6:45  51%  13:05  31%  19:44   4%   20:28      8.5  1.99-2.41 mi    never
Cleo    7:01  57%  13:32  35%  20:22   4%   21:06     14.7  2.30-2.49 mi    never
Dara    7:04  51%  13:38  31%  20:32   4%   21:17     16.7  1.15-2.40 mi    never
Esme    7:06  55%  13:43  34%  20:38   4%   21:24     18.0  2.26-2.51 mi    never
Faye    7:20  54%  14:09  33%  21:17   4%   22:03     25.2  2.25-2.47 mi    never
Gwen    7:28  56%  14:24  34%  21:39   4%   22:27     28.9  2.26-2.52 mi    never

Target splits: Team pack
Runner       1 mi        2 mi        3 mi  Finish  Overall  Reserve low at  Runs out at
Ada     7:16  99%  13:15  61%  19:25   6%   20:06      5.1  2.75-2.80 mi    never
Bea     7:17  99%  13:30  61%  19:57   7%   20:39      9.6  2.76-2.80 mi    never
Cleo    7:17  92%  13:39  55%  20:17   6%   21:00     13.6  2.61-2.78 mi    never
Dara    7:17  93%  13:44  58%  20:29   6%   21:13     16.1  2.63-2.81 mi    never
Esme    7:17  88%  13:47  54%  20:33   6%   21:18     17.0  2.46-2.79 mi    never
Faye    7:17  70%  14:02  43%  21:05   5%   21:52     23.7  2.26-2.78 mi    0.93 mi on <1% of days
Gwen    7:16  54%  14:12  33%  21:28   4%   22:16     28.1  2.26-2.49 mi    never

Target splits: Middle pack
Runner       1 mi        2 mi        3 mi  Finish  Overall  Reserve low at  Runs out at
Ada     6:33  55%  12:38  34%  19:01   4%   19:43      3.5  2.28-2.48 mi    never
Bea     6:45  51%  13:05  31%  19:44   4%   20:28      8.8  2.03-2.41 mi    never
Cleo    6:57  45%  13:32  28%  20:25   4%   21:10     15.8  1.01-2.51 mi    0.96-1.05 mi on 2% of days
Dara    6:58  60%  13:31  38%  20:22   5%   21:07     15.4  1.09-2.78 mi    0.98-1.07 mi on 1% of days
Esme    6:57  56%  13:34  34%  20:29   4%   21:14     17.0  2.26-2.52 mi    never
Faye    7:21  53%  14:09  33%  21:17   4%   22:04     25.4  2.25-2.46 mi    never
Gwen    7:28  56%  14:24  34%  21:40   4%   22:27     29.0  2.26-2.52 mi    never

Target splits: Chase Ada
Runner       1 mi        2 mi        3 mi  Finish  Overall  Reserve low at  Runs out at
Ada     6:33  55%  12:38  34%  19:01   4%   19:43      3.6  2.28-2.48 mi    never
Bea     6:34  41%  12:58  27%  19:38   4%   20:21      7.9  0.97-2.40 mi    0.88-1.09 mi on 3% of days
Cleo    6:34  29%  13:16  20%  20:13   3%   20:58     13.2  0.92-2.33 mi    0.87-1.06 mi on 6% of days
Dara    6:43  11%  13:39  19%  20:37   4%   21:22     17.2  0.62-1.10 mi    0.73-0.98 mi on 57% of days
Esme    6:38  14%  13:37  17%  20:40   3%   21:26     17.9  0.70-2.05 mi    0.80-0.99 mi on 33% of days
Faye    6:55   6%  14:18  19%  21:32   4%   22:19     26.8  0.55-0.88 mi    0.67-0.97 mi on 84% of days
Gwen    7:00   5%  14:38  18%  22:01   3%   22:50     31.1  0.54-0.84 mi    0.65-0.96 mi on 89% of days

Average reserve from start to finish (· is low)
Hills        ▁▁▁▁▁▂▂▂▂▂▂▂▂▂▂▄▅▇█████▆▅▄▃▂▁▁▁▁▁▁▁▁▃▅▅▅▄▃▂▁▁▁▁▁▁▁
Abreast           333           1111

Own pace                     |1 mi           |2 mi           |3 mi
  Ada        ████▇▇▇▇▇▆▆▆▆▆▅▅▅▄▄▄▄▄▄▄▄▄▃▃▃▃▃▃▃▃▃▃▂▂············
  Bea        ████▇▇▇▇▆▆▆▆▅▅▅▅▄▄▃▃▃▃▃▃▃▃▃▃▃▃▃▃▃▃▃▃▂·············
  Cleo       ████▇▇▇▇▇▇▆▆▆▆▅▅▅▄▄▄▄▄▄▄▄▄▄▄▄▃▃▃▃▃▃▃▂▂············
  Dara       ███▇▇▇▇▇▇▆▆▆▆▅▅▅▄▄▃▃▃▃▃▃▃▃▃▃▃▃▃▃▃▃▃▃▂·············
  Esme       ████▇▇▇▇▇▆▆▆▆▆▅▅▅▄▄▄▄▄▃▃▃▃▃▃▃▃▃▃▃▃▃▃▂▂············
  Faye       ████▇▇▇▇▇▆▆▆▆▅▅▅▄▄▄▃▃▃▃▃▃▃▃▃▃▃▃▃▃▃▃▃▂·············
  Gwen       ████▇▇▇▇▇▆▆▆▆▆▅▅▅▄▄▄▄▄▄▄▄▄▄▄▄▃▃▃▃▃▃▃▂▂············

Team pack                    |1 mi           |2 mi           |3 mi
  Ada        █████████████████▇▇▇▇▇▇▇▆▆▆▆▆▆▆▅▅▅▅▅▄▃▃▃▃▃▂▂······
  Bea        █████████████████▇▇▇▇▇▆▆▆▆▆▆▆▆▆▅▅▅▅▅▄▃▃▃▃▃▂▂······
  Cleo       ████████████████▇▇▇▆▆▆▆▆▆▆▆▆▆▅▅▅▅▅▄▄▄▃▃▃▃▂▂▂······
  Dara       ████████████████▇▇▆▆▆▆▆▆▆▆▆▆▆▆▅▅▅▅▅▄▄▃▃▃▃▃▂▂······
  Esme       ████████████████▇▇▆▆▆▆▆▆▆▆▅▅▅▅▅▅▅▄▄▄▄▃▃▃▂▂▂▂······
  Faye       ███████▇▇▇▇▇▇▇▆▆▆▅▅▅▅▅▄▄▄▄▄▄▄▄▄▄▄▄▄▃▃▃▂▂▂·········
  Gwen       ████▇▇▇▇▇▆▆▆▆▅▅▅▄▄▄▄▄▄▃▃▃▃▃▃▃▃▃▃▃▃▃▃▂▂············

Middle pack                  |1 mi           |2 mi           |3 mi
  Ada        ████▇▇▇▇▇▆▆▆▆▆▅▅▅▄▄▄▄▄▄▄▄▄▃▃▃▃▃▃▃▃▃▃▂▂············
  Bea        ████▇▇▇▇▆▆▆▆▅▅▅▅▄▄▃▃▃▃▃▃▃▃▃▃▃▃▃▃▃▃▃▃▂·············
  Cleo       ████▇▇▇▇▆▆▆▅▅▅▄▄▄▃▃▃▃▃▃▃▃▃▃▃▃▃▃▃▃▃▃▂▂·············
  Dara       ████▇▇▇▇▇▇▇▆▆▆▆▅▅▄▄▄▄▄▄▄▄▄▄▄▄▄▄▄▃▃▃▃▃▂▂···········
  Esme       ████▇▇▇▇▇▆▆▆▆▆▅▅▅▄▄▄▄▄▄▄▄▄▄▄▄▃▃▃▃▃▃▃▂▂············
  Faye       ████▇▇▇▇▇▆▆▆▆▅▅▅▄▄▄▃▃▃▃▃▃▃▃▃▃▃▃▃▃▃▃▃▂·············
  Gwen       ████▇▇▇▇▇▆▆▆▆▆▅▅▅▄▄▄▄▄▄▄▄▄▄▄▄▃▃▃▃▃▃▃▂▂············

Chase Ada                    |1 mi           |2 mi           |3 mi
  Ada        ████▇▇▇▇▇▆▆▆▆▆▅▅▅▄▄▄▄▄▄▄▄▄▃▃▃▃▃▃▃▃▃▃▂▂············
  Bea        ████▇▇▇▆▆▆▆▅▅▅▄▄▃▃▃▃▃▃▃▃▃▃▃▃▃▃▃▃▃▃▂▂▂·············
  Cleo       ███▇▇▇▆▆▆▅▅▄▄▄▃▃▃▂▂▂▂▂▂▂▂▂▂▂▂▂▂▂··················
  Dara       ██▇▇▆▆▅▅▄▄▃▃▂·····································
  Esme       ██▇▇▆▆▆▅▅▄▄▃▃▂▂···································
  Faye       █▇▇▆▆▅▅▄▃▃▂·······································
  Gwen       █▇▇▆▆▅▄▄▃▂········································
