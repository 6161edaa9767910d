Trips
  trip  truck  from  to       readings  metres  tonne-km  max °C  min kPa  hot s
  1     T1     pit   crusher       144    1200     240.2     100      500    124
  all                              144    1200     240.2

Handover delays
  state                count  median ms  95% ms  worst ms
  prepared copy            0          -       -         -
  fetched, stale copy      0          -       -         -
  fetched, no copy         2        420   63420     63420
  needed no copy           0          -       -         -
  missed                   0          -       -         -

Preparations
  prepared             0
  used                 0
  wasted               0
    wrong guess        0
    passed unused      0
    stale on arrival   0
    evicted for room   0
    expired            0
    lost in an outage  0

Stations
  station  memory  peak  prepared  wasted  refused
  pit           8     1         0       0        0
  ramp          8     1         0       0        0
  crusher       8     1         0       0        0

Turns learned at forks
  at  from  to  seen

Traffic
  radio messages     220
    lost               0
  backhaul messages   71
    lost               0
  readings resent     13

Alarms
  alarm  count  median ms  95% ms  worst ms
  hot        1        210     210       210
  flat       1      68630   68630     68630

Each alarm
  trip  truck  alarm  station  at s  delay ms
  1     T1     hot    pit        25       210
  1     T1     flat   ramp       32     68630
