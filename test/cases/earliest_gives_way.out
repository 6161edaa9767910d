Trips
  trip  truck  from  to       readings  metres  tonne-km  max °C  min kPa  hot s
  1     T1     pit   crusher       144    1200     240.0      60      550      0
  2     T2     pit   crusher       144    1200     240.0      60      550      0
  3     T3     pit   crusher       144    1200     240.0      60      700      0
  all                              432    3600     720.0

Handover delays
  state                count  median ms  95% ms  worst ms
  prepared copy            0          -       -         -
  fetched, stale copy      0          -       -         -
  fetched, no copy         6        420   15420     15420
  needed no copy           0          -       -         -
  missed                   0          -       -         -

Preparations
  prepared             0
  used                 0
  wasted               0
    wrong guess        0
    passed unused      0
    stale on arrival   0
    evicted for room   0
    expired            0
    lost in an outage  0

Stations
  station  memory  peak  prepared  wasted  refused
  pit           8     3         0       0        0
  ramp          2     2         0       0        0
  crusher       8     3         0       0        0

Turns learned at forks
  at  from  to  seen

Traffic
  radio messages     857
    lost               0
  backhaul messages   85
    lost               0
  readings resent    438

Alarms
  alarm  count  median ms  95% ms  worst ms
  flat       2        210   14210     14210

Each handover
  trip  from  to       state             at s  delay ms
  2     pit   ramp     fetched, no copy    37       420
  1     pit   ramp     fetched, no copy    40       420
  3     pit   ramp     fetched, no copy    43     15420
  2     ramp  crusher  fetched, no copy   109       420
  1     ramp  crusher  fetched, no copy   112       420
  3     ramp  crusher  fetched, no copy   115       420

Each alarm
  trip  truck  alarm  station  at s  delay ms
  1     T1     flat   ramp       60       210
  2     T2     flat   ramp       60     14210
