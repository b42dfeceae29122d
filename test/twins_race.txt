Race 1 of seed 1: Listed

Place  Team   Score  Places
    1  North      5  1 4 (5)
    2  South      5  2 3 (6)

Finish  Points  Runner  Team      Time
     1       1  Bea     North  12:40.6
     2       2  #1      South  12:47.8
     3       3  #2      South  12:58.5
     4       4  Cleo    North  13:02.6
     5     (5)  Ada     North  13:07.1
     6     (6)  #3      South  13:42.2

Race 1 of seed 1: Backward

Place  Team   Score  Places
    1  North      5  1 4 (5)
    2  South      5  2 3 (6)

Finish  Points  Runner  Team      Time
     1       1  Bea     North  12:40.6
     2       2  #1      South  12:47.8
     3       3  #2      South  12:58.5
     4       4  Cleo    North  13:02.6
     5     (5)  Ada     North  13:07.1
     6     (6)  #3      South  13:42.2
