Trips
  trip  truck  from  to       readings  metres  tonne-km  max °C  min kPa  hot s
  1     T1     pit   crusher       144    1200     240.0      60      700      0
  2     T2     pit   crusher       144    1200     240.0      60      700      0
  all                              288    2400     480.0

Handover delays
  state                count  median ms  95% ms  worst ms
  prepared copy            1         20      20        20
  fetched, stale copy      0          -       -         -
  fetched, no copy         3        420   15420     15420
  needed no copy           0          -       -         -
  missed                   0          -       -         -

Preparations
  prepared             1
  used                 1
  wasted               0
    wrong guess        0
    passed unused      0
    stale on arrival   0
    evicted for room   0
    expired            0
    lost in an outage  0

Stations
  station  memory  peak  prepared  wasted  refused
  pit           8     2         0       0        0
  ramp          1     1         0       0        0
  crusher       8     2         1       0        0

Turns learned at forks
  at  from  to  seen

Traffic
  radio messages     546
    lost               0
  backhaul messages   82
    lost               0
  readings resent    473

Each handover
  trip  from  to       state             at s  delay ms
  1     pit   ramp     fetched, no copy    37       420
  2     pit   ramp     fetched, no copy    42     15420
  1     ramp  crusher  fetched, no copy   109       420
  2     ramp  crusher  prepared copy      114        20
