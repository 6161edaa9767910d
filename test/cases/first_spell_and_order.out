Trips
  trip  truck  from     to       readings  metres  tonne-km  max °C  min kPa  hot s
  1     T1     pit      crusher       144    1200     240.0      99      600     20
  2     T1     crusher  pit           144    1200       0.0      60      600      0
  3     T2     pit      crusher       144    1200     287.8      95      600    125
  all                                 432    3600     527.8

Handover delays
  state                count  median ms  95% ms  worst ms
  prepared copy            0          -       -         -
  fetched, stale copy      0          -       -         -
  fetched, no copy         6        420     420       420
  needed no copy           0          -       -         -
  missed                   0          -       -         -

Preparations
  prepared             0
  used                 0
  wasted               0
    wrong guess        0
    passed unused      0
    stale on arrival   0
    evicted for room   0
    expired            0
    lost in an outage  0

Stations
  station  memory  peak  prepared  wasted  refused
  pit           8     2         0       0        0
  ramp          8     2         0       0        0
  crusher       8     2         0       0        0

Turns learned at forks
  at  from  to  seen

Traffic
  radio messages     927
    lost               0
  backhaul messages   19
    lost               0
  readings resent     42

Alarms
  alarm     count  median ms  95% ms  worst ms
  overload      1        210     210       210
  hot           2        210     210       210
  flat          1        210     210       210

Each alarm
  trip  truck  alarm     station  at s  delay ms
  1     T1     hot       pit        29       210
  3     T2     overload  pit        29       210
  3     T2     hot       pit        29       210
  3     T2     flat      pit        29       210
