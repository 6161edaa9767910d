Trips
  trip  truck  from  to       readings  metres  tonne-km  max °C  min kPa  hot s
  1     T1     pit   crusher       144    1200     240.2      61      689      0
  2     T2     pit   crusher       144    1200     263.6      61      690      0
  3     T3     pit   dump          180    1500     270.1      65      688      0
  all                              468    3900     773.9

Handover delays
  state                count  median ms  95% ms  worst ms
  prepared copy            3         20      20        20
  fetched, stale copy      0          -       -         -
  fetched, no copy         3        420     420       420
  needed no copy           0          -       -         -
  missed                   0          -       -         -

Preparations
  prepared             4
  used                 3
  wasted               1
    wrong guess        1
    passed unused      0
    stale on arrival   0
    evicted for room   0
    expired            0
    lost in an outage  0

Stations
  station  memory  peak  prepared  wasted  refused
  pit           8     1         0       0        0
  fork          2     1         2       0        0
  crusher       8     1         2       1        0
  dump          8     1         0       0        0

Turns learned at forks
  at    from  to       seen
  fork  pit   crusher     2
  fork  pit   dump        1

Traffic
  radio messages     1002
    lost                0
  backhaul messages    39
    lost                0
  readings resent      40

Each handover
  trip  from  to       state             at s  delay ms
  1     pit   fork     fetched, no copy    37       420
  1     fork  crusher  fetched, no copy   109       420
  2     pit   fork     prepared copy      237        20
  2     fork  crusher  prepared copy      309        20
  3     pit   fork     prepared copy      437        20
  3     fork  dump     fetched, no copy   527       420
