Trips
  trip  truck  from  to       readings  metres  tonne-km  max °C  min kPa  hot s
  1     T1     pit   crusher       144    1200     252.0      62      690      0
  2     T2     pit   crusher       144    1200     263.7      64      691      0
  3     T3     pit   crusher       144    1200     276.3      65      689      0
  4     T4     pit   crusher       144    1200     288.5      63      689      0
  all                              576    4800    1080.4

Handover delays
  state                count  median ms  95% ms  worst ms
  prepared copy            0          -       -         -
  fetched, stale copy      0          -       -         -
  fetched, no copy         8       1020   68420     68420
  needed no copy           0          -       -         -
  missed                   0          -       -         -

Preparations
  prepared             2
  used                 0
  wasted               2
    wrong guess        0
    passed unused      0
    stale on arrival   0
    evicted for room   2
    expired            0
    lost in an outage  0

Stations
  station  memory  peak  prepared  wasted  refused
  pit           2     2         0       0        0
  ramp          2     2         1       1        3
  crusher       2     2         1       1        3

Turns learned at forks
  at  from  to  seen

Traffic
  radio messages     911
    lost             287
  backhaul messages  169
    lost               0
  readings resent    599

Alarms
  alarm     count  median ms  95% ms  worst ms
  warm          4       1210   52630     52630
  overload      2      22230   32210     32210
