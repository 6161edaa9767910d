Trips
  trip  truck  from     to       readings  metres  tonne-km  max °C  min kPa  hot s
  1     T1     pit      crusher       144    1200     240.2     100      689     95
  2     T1     crusher  pit           144    1200       0.0      51      500      0
  all                                 288    2400     240.2

Handover delays
  state                count  median ms  95% ms  worst ms
  prepared copy            0          -       -         -
  fetched, stale copy      0          -       -         -
  fetched, no copy         2        420     420       420
  needed no copy           1      19020   19020     19020
  missed                   1          -       -         -

Preparations
  prepared             0
  used                 0
  wasted               0
    wrong guess        0
    passed unused      0
    stale on arrival   0
    evicted for room   0
    expired            0
    lost in an outage  0

Stations
  station  memory  peak  prepared  wasted  refused
  pit           8     1         0       0        0
  ramp          8     1         0       0        0
  crusher       8     0         0       0        0

Turns learned at forks
  at  from  to  seen

Traffic
  radio messages     296
    lost               0
  backhaul messages    8
    lost               0
  readings resent     12

Alarms
  alarm  count  median ms  95% ms  worst ms
  hot        1     146230  146230    146230
  flat       1      50340   50340     50340

Each alarm
  trip  truck  alarm  station  at s  delay ms
  1     T1     hot    ramp       54    146230
  2     T1     flat   ramp      150     50340
