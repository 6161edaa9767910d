Trips
  trip  truck  from  to       readings  metres  tonne-km  max °C  min kPa  hot s
  1     T1     pit   dump           60     600     120.0      60      700      0
  2     T2     pit   crusher        60     600     120.0      60      700      0
  3     T3     pit   crusher        60     600     120.0      60      700      0
  4     T4     pit   crusher        60     600     120.0      60      700      0
  all                              240    2400     480.0

Handover delays
  state                count  median ms  95% ms  worst ms
  prepared copy            1         20      20        20
  fetched, stale copy      0          -       -         -
  fetched, no copy         3        420     420       420
  needed no copy           0          -       -         -
  missed                   0          -       -         -

Preparations
  prepared             3
  used                 1
  wasted               2
    wrong guess        2
    passed unused      0
    stale on arrival   0
    evicted for room   0
    expired            0
    lost in an outage  0

Stations
  station  memory  peak  prepared  wasted  refused
  pit           8     1         0       0        0
  dump          8     1         2       2        0
  crusher       8     1         1       0        0

Turns learned at forks
  at   from     to       seen
  pit  (start)  crusher     3
  pit  (start)  dump        1

Traffic
  radio messages     520
    lost               0
  backhaul messages   25
    lost               0
  readings resent      0

Each handover
  trip  from  to       state             at s  delay ms
  1     pit   dump     fetched, no copy    31       420
  2     pit   crusher  fetched, no copy   131       420
  3     pit   crusher  fetched, no copy   231       420
  4     pit   crusher  prepared copy      331        20
