Trips
  trip  truck  from  to    readings  metres  tonne-km  max °C  min kPa  hot s
  1     T1     pit   dump       144    1200     240.0      60      700      0
  2     T2     pit   yard       216    1800     360.0      60      700      0
  3     T3     pit   dump       144    1200     240.0      60      700      0
  all                           504    4200     840.0

Handover delays
  state                count  median ms  95% ms  worst ms
  prepared copy            2         20      20        20
  fetched, stale copy      0          -       -         -
  fetched, no copy         4        420     420       420
  needed no copy           0          -       -         -
  missed                   1          -       -         -

Preparations
  prepared             3
  used                 2
  wasted               1
    wrong guess        0
    passed unused      0
    stale on arrival   0
    evicted for room   1
    expired            0
    lost in an outage  0

Stations
  station  memory  peak  prepared  wasted  refused
  pit           8     1         0       0        0
  fork          8     1         2       0        0
  crusher       8     0         0       0        0
  yard          8     1         0       0        0
  dump          1     1         1       1        8

Turns learned at forks
  at  from  to  seen

Traffic
  radio messages     930
    lost               0
  backhaul messages   38
    lost               0
  readings resent     42

Each handover
  trip  from     to       state             at s  delay ms
  1     pit      fork     fetched, no copy    37       420
  1     fork     dump     fetched, no copy   109       420
  2     pit      fork     prepared copy      237        20
  2     fork     crusher  missed             309         -
  2     crusher  yard     fetched, no copy   381       420
  3     pit      fork     prepared copy      637        20
  3     fork     dump     fetched, no copy   709       420
