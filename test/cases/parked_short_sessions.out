Trips
  trip  truck  from  to  readings  metres  tonne-km  max °C  min kPa  hot s
  1     T1     a     b         72     600     120.0      99      700     13
  2     T2     a     b         72     600     120.0      99      700     13
  all                         144    1200     240.0

Handover delays
  state                count  median ms  95% ms  worst ms
  prepared copy            0          -       -         -
  fetched, stale copy      0          -       -         -
  fetched, no copy         2       1220    2220      2220
  needed no copy           0          -       -         -
  missed                   0          -       -         -

Preparations
  prepared             0
  used                 0
  wasted               0
    wrong guess        0
    passed unused      0
    stale on arrival   0
    evicted for room   0
    expired            0
    lost in an outage  0

Stations
  station  memory  peak  prepared  wasted  refused
  a             8     2         0       0        0
  b             1     1         0       0        0

Turns learned at forks
  at  from  to  seen

Traffic
  radio messages     287
    lost               0
  backhaul messages   57
    lost               0
  readings resent    148

Alarms
  alarm  count  median ms  95% ms  worst ms
  hot        2        610     610       610

Each handover
  trip  from  to  state             at s  delay ms
  1     a     b   fetched, no copy    37      1220
  2     a     b   fetched, no copy    38      2220

Each alarm
  trip  truck  alarm  station  at s  delay ms
  1     T1     hot    b          60       610
  2     T2     hot    b          61       610
