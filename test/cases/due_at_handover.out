Trips
  trip  truck  from  to       readings  metres  tonne-km  max °C  min kPa  hot s
  1     T1     pit   crusher       144    1200     240.2      61      550      0
  2     T2     pit   crusher       144    1200     239.7      61      550      0
  3     T3     pit   crusher       144    1200     239.9      64      550      0
  all                              432    3600     719.8

Handover delays
  state                count  median ms  95% ms  worst ms
  prepared copy            4         20      20        20
  fetched, stale copy      0          -       -         -
  fetched, no copy         2        420     420       420
  needed no copy           0          -       -         -
  missed                   0          -       -         -

Preparations
  prepared             4
  used                 4
  wasted               0
    wrong guess        0
    passed unused      0
    stale on arrival   0
    evicted for room   0
    expired            0
    lost in an outage  0

Stations
  station  memory  peak  prepared  wasted  refused
  pit           8     1         0       0        0
  ramp          8     1         2       0        0
  crusher       8     1         2       0        0

Turns learned at forks
  at  from  to  seen

Traffic
  radio messages     927
    lost               0
  backhaul messages   34
    lost               0
  readings resent     42

Alarms
  alarm  count  median ms  95% ms  worst ms
  flat       3        230     630       630

Each handover
  trip  from  to       state             at s  delay ms
  1     pit   ramp     fetched, no copy    37       420
  1     ramp  crusher  fetched, no copy   109       420
  2     pit   ramp     prepared copy      237        20
  2     ramp  crusher  prepared copy      309        20
  3     pit   ramp     prepared copy      437        20
  3     ramp  crusher  prepared copy      509        20

Each alarm
  trip  truck  alarm  station  at s  delay ms
  1     T1     flat   ramp       37       630
  2     T2     flat   ramp      237       230
  3     T3     flat   crusher   544       210
