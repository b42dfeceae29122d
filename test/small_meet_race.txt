Race 1 of seed 1: Own pace

Place  Team    Score  Places
    1  Blues       5  2 3 (5)
    2  Reds        5  1 4 (6)
    -  Greens      -  incomplete

Finish  Points  Runner  Team      Time
     1       -  #1      Greens  6:37.1
     2       1  Ada     Reds    7:25.2
     3       2  #1      Blues   7:26.6
     4       3  #2      Blues   8:00.4
     5       4  Bea     Reds    8:05.2
     6     (5)  #3      Blues   8:05.6
     7     (6)  Cleo    Reds    8:28.0

Race 1 of seed 1: Pack

Place  Team    Score  Places
    1  Blues       5  2 3 (5)
    2  Reds        5  1 4 (6)
    -  Greens      -  incomplete

Finish  Points  Runner  Team      Time
     1       -  #1      Greens  6:37.1
     2       1  Ada     Reds    7:23.5
     3       2  #1      Blues   7:31.7
     4       3  #2      Blues   7:56.0
     5       4  Bea     Reds    8:00.5
     6     (5)  #3      Blues   8:13.1
     7     (6)  Cleo    Reds    8:15.8
