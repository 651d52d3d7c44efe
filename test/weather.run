The first 80 ticks (# runs, L runs with a lock, - waits)
           controller                                reference
           0         10        20        30          0         10        20        30
  tick     ..#...........#...........#...........#.  ..#...........#...........#...........#.
  request  .....................#.##...............  .....................#.##...............
  sample   ..-##L........---##L......---##L......-#  ..-##L........---##L......---##L......-#
  record   ......-----LLL-LL---L-L--L-LL-----------  ......-----LLL-LL---L-L--L-LL-----------
  report   LL----#####...........----------LL####--  LL----#####...........----------LL####--

           40        50        60        70          40        50        60        70
  tick     ..........#...........#...........#.....  ..........#...........#...........#.....
  request  ........................................  ........................................
  sample   #L........-##L........---##L......-##L..  #L........-##L........---##L......-##L..
  record   --------------LLLLLLLL-LL---LLLLL.....LL  --------------LLLLLLLL-LL---LLLLL.....LL
  report   --#LL#####----..........................  --#LL#####----..........................

Totals
  task     finished  ticks  starts refused  firings missed
  tick            7      7               0               0
  request         3      3               0               0
  sample          7     21               0               0
  record          5     27               1               0
  report          3     21               1               0

Deepest stack: 34 of 44 bytes.
Same order: the controller and the reference agree on 167 events in 80 ticks.
