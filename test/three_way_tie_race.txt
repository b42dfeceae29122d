Race 3 of seed 7: Own pace

Place  Team   Score  Places
    1  South     18  3 7 8
    2  East      18  4 5 9
    3  North     18  2 6 10
    -  West       -  incomplete

Finish  Points  Runner  Team      Time
     1     (1)  #1      West   10:30.1
     2       2  #1      North  11:04.7
     3       3  #1      South  11:28.0
     4       4  #1      East   11:51.5
     5       5  #2      East   12:14.6
     6       6  #2      North  12:38.1
     7       7  #2      South  13:01.3
     8       8  #3      South  13:24.7
     9       9  #3      East   13:48.0
    10      10  #3      North  14:11.1
