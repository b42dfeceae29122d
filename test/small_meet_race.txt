Race 1 of seed 1: Own pace

Place  Team    Score  Places
    1  Blues       5  2 3 (5)
    2  Reds        5  1 4 (6)
    -  Greens      -  incomplete

Finish  Points  Runner  Team      Time
     1       -  #1      Greens  6:37.3
     2       1  Ada     Reds    7:25.3
     3       2  #1      Blues   7:26.7
     4       3  #2      Blues   8:00.6
     5       4  Bea     Reds    8:05.3
     6     (5)  #3      Blues   8:05.8
     7     (6)  Cleo    Reds    8:28.2

Race 1 of seed 1: Pack

Place  Team    Score  Places
    1  Blues       5  2 3 (5)
    2  Reds        5  1 4 (6)
    -  Greens      -  incomplete

Finish  Points  Runner  Team      Time
     1       -  #1      Greens  6:37.3
     2       1  Ada     Reds    7:23.6
     3       2  #1      Blues   7:31.7
     4       3  #2      Blues   7:56.2
     5       4  Bea     Reds    8:00.6
     6     (5)  #3      Blues   8:13.2
     7     (6)  Cleo    Reds    8:15.8
