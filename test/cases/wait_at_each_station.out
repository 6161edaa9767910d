Trips
  trip  truck  from  to       readings  metres  tonne-km  max °C  min kPa  hot s
  1     T1     pit   crusher       168    1400     280.0      60      700      0
  2     T2     pit   crusher       168    1400     280.0      60      700      0
  all                              336    2800     560.0

Handover delays
  state                count  median ms  95% ms  worst ms
  prepared copy            0          -       -         -
  fetched, stale copy      0          -       -         -
  fetched, no copy         5        420   30420     30420
  needed no copy           0          -       -         -
  missed                   1          -       -         -

Preparations
  prepared             0
  used                 0
  wasted               0
    wrong guess        0
    passed unused      0
    stale on arrival   0
    evicted for room   0
    expired            0
    lost in an outage  0

Stations
  station  memory  peak  prepared  wasted  refused
  pit           8     2         0       0        0
  ramp          1     1         0       0        0
  gate          1     1         0       0        0
  crusher       8     2         0       0        0

Turns learned at forks
  at  from  to  seen

Traffic
  radio messages     617
    lost               0
  backhaul messages  111
    lost               0
  readings resent    588

Each handover
  trip  from  to       state             at s  delay ms
  1     pit   ramp     fetched, no copy    13       420
  2     pit   ramp     missed              14         -
  1     ramp  gate     fetched, no copy    37       420
  2     ramp  gate     fetched, no copy    38     30420
  1     gate  crusher  fetched, no copy   109       420
  2     gate  crusher  fetched, no copy   110       420
