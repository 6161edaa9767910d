Trips
  trip  truck  from  to  readings  metres  tonne-km  max °C  min kPa  hot s
  1     T1     a     b        600    5000    1000.0      99      700    271
  2     T2     a     b        600    5000    1000.0      99      700    271
  all                        1200   10000    2000.0

Handover delays
  state                count  median ms  95% ms  worst ms
  prepared copy            0          -       -         -
  fetched, stale copy      0          -       -         -
  fetched, no copy         2       1220    2220      2220
  needed no copy           0          -       -         -
  missed                   0          -       -         -

Preparations
  prepared             0
  used                 0
  wasted               0
    wrong guess        0
    passed unused      0
    stale on arrival   0
    evicted for room   0
    expired            0
    lost in an outage  0

Stations
  station  memory  peak  prepared  wasted  refused
  a             8     2         0       0        0
  b             1     1         0       0        0

Turns learned at forks
  at  from  to  seen

Traffic
  radio messages     2319
    lost                0
  backhaul messages   409
    lost                0
  readings resent    1254

Alarms
  alarm  count  median ms  95% ms  worst ms
  hot        2        610     610       610

Each handover
  trip  from  to  state             at s  delay ms
  1     a     b   fetched, no copy   301      1220
  2     a     b   fetched, no copy   302      2220

Each alarm
  trip  truck  alarm  station  at s  delay ms
  1     T1     hot    b         330       610
  2     T2     hot    b         331       610
