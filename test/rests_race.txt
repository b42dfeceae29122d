Race 1 of seed 1: Everyone

Place  Team   Score  Places
    1  North      4  1 3 (5)
    2  South      6  2 4 (6)

Finish  Points  Runner  Team      Time
     1       1  Ada     North  12:47.6
     2       2  #1      South  12:52.1
     3       3  Bea     North  12:59.4
     4       4  #2      South  13:02.9
     5     (5)  Cleo    North  13:06.7
     6     (6)  #3      South  13:41.6
     7       -  Dara    North  13:55.8

Race 1 of seed 1: Rest Ada

Place  Team   Score  Places
    1  South      4  1 3 (5)
    2  North      6  2 4 (6)

Finish  Points  Runner  Team      Time
     1       1  #1      South  12:57.4
     2       2  Bea     North  13:04.8
     3       3  #2      South  13:08.3
     4       4  Cleo    North  13:12.1
     5     (5)  #3      South  13:19.4
     6     (6)  Dara    North  13:55.3
