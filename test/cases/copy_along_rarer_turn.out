Trips
  trip  truck  from  to       readings  metres  tonne-km  max °C  min kPa  hot s
  1     T1     pit   dump          144    1200     240.0      60      700      0
  2     T2     pit   crusher       864    1200     240.0      60      700      0
  3     T3     pit   crusher       144    1200     240.0      60      700      0
  4     T4     pit   crusher       144    1200     240.0      60      700      0
  5     T5     pit   crusher       144    1200     240.0      60      700      0
  all                             1440    6000    1200.0

Handover delays
  state                count  median ms  95% ms  worst ms
  prepared copy            4         20      20        20
  fetched, stale copy      0          -       -         -
  fetched, no copy         6        420     420       420
  needed no copy           0          -       -         -
  missed                   0          -       -         -

Preparations
  prepared             5
  used                 4
  wasted               1
    wrong guess        1
    passed unused      0
    stale on arrival   0
    evicted for room   0
    expired            0
    lost in an outage  0

Stations
  station  memory  peak  prepared  wasted  refused
  pit           8     2         0       0        0
  fork          8     3         3       0        0
  crusher       8     2         1       0        0
  yard          8     0         0       0        0
  dump          1     1         1       1       16

Turns learned at forks
  at    from  to       seen
  fork  pit   crusher     4
  fork  pit   dump        1

Traffic
  radio messages     3057
    lost                0
  backhaul messages   106
    lost                0
  readings resent      70

Each handover
  trip  from  to       state             at s  delay ms
  1     pit   fork     fetched, no copy    37       420
  1     fork  dump     fetched, no copy   109       420
  2     pit   fork     fetched, no copy   217       420
  3     pit   fork     prepared copy      237        20
  3     fork  crusher  fetched, no copy   309       420
  4     pit   fork     prepared copy      337        20
  4     fork  crusher  fetched, no copy   409       420
  5     pit   fork     prepared copy      437        20
  5     fork  crusher  prepared copy      509        20
  2     fork  crusher  fetched, no copy   649       420
