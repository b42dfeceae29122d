North: 3.00 km, wind 15 km/h from the N, 6 runners in 2 teams
Every plan runs the same 1 race, from seed 1.

Runner  Sustainable pace  Reserve
Ada              3:59/km    212 m
Bea              4:06/km    172 m
Cleo             4:18/km    200 m  assumed: add a much shorter or longer trial

Team scores (averages, and lower is better)
Plan       Score  Usually  Place  Wins  Against Chase Ada
Chase Ada    6.0      6-6    2.0    0%

Add a second plan to compare with this one.

A split is her average time from the start, with the reserve that she has left. The reserve is
low at 20%, and runs out if it's empty more than 50 m from the finish.
A range of places covers the middle 80% of the days on which it happened.

Target splits: Chase Ada
Runner     440 yd       2 km  Finish  Overall  Reserve low at  Runs out at
Ada     1:41  80%  7:45  21%   11:12      1.0  2.03 km         never
Bea     1:42  72%  8:17  10%   12:18      5.0  1.09 km         1.39 km
Cleo    1:42  68%  8:37  10%   12:50      6.0  0.96 km         1.19 km

Average reserve from start to finish (· is low)
Hills      ▁▁▂▂▂▃▃▄▄▄▅▅▆▆▆▇▇██████▇▇▇▇▆▆▆▆▅▅▅▄▄▄▄▃▃▃▃▂▂▂▂▁▁▁▁
Abreast          2222

Chase Ada        |440 yd                    |2 km
  Ada      ████▇▇▇▇▆▆▆▆▅▅▅▅▄▄▄▃▃▃▃▃▃▃▃▃▃▂▂▂▂·················
  Bea      ███▇▇▇▆▆▅▅▅▄▄▄▃▃▃▂································
  Cleo     ██▇▇▇▆▆▅▅▅▄▄▃▃▃▂··································
