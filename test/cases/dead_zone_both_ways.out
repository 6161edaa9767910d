Trips
  trip  truck  from  to    readings  metres  tonne-km  max °C  min kPa  hot s
  1     T1     pit   fork        60     600     120.0      60      700      0
  2     T1     fork  pit         60     600     120.0      60      700      0
  all                           120    1200     240.0

Handover delays
  state                count  median ms  95% ms  worst ms
  prepared copy            0          -       -         -
  fetched, stale copy      0          -       -         -
  fetched, no copy         2       4420    9420      9420
  needed no copy           0          -       -         -
  missed                   0          -       -         -

Preparations
  prepared             0
  used                 0
  wasted               0
    wrong guess        0
    passed unused      0
    stale on arrival   0
    evicted for room   0
    expired            0
    lost in an outage  0

Stations
  station  memory  peak  prepared  wasted  refused
  pit           8     1         0       0        0
  fork          8     1         0       0        0

Turns learned at forks
  at  from  to  seen

Traffic
  radio messages     203
    lost               0
  backhaul messages    7
    lost               0
  readings resent      5

Each handover
  trip  from  to    state             at s  delay ms
  1     pit   fork  fetched, no copy    31      9420
  2     fork  pit   fetched, no copy   131      4420
