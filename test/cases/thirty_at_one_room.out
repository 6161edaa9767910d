Trips
  trip  truck  from  to  readings  metres  tonne-km  max °C  min kPa  hot s
  1     T1     a     b         72     600     120.0      99      700     13
  2     T2     a     b         72     600     120.0      99      700     13
  3     T3     a     b         72     600     120.0      99      700     13
  4     T4     a     b         72     600     120.0      99      700     13
  5     T5     a     b         72     600     120.0      99      700     13
  6     T6     a     b         72     600     120.0      99      700     13
  7     T7     a     b         72     600     120.0      99      700     13
  8     T8     a     b         72     600     120.0      99      700     13
  9     T9     a     b         72     600     120.0      99      700     13
  10    T10    a     b         72     600     120.0      99      700     13
  11    T11    a     b         72     600     120.0      99      700     13
  12    T12    a     b         72     600     120.0      99      700     13
  13    T13    a     b         72     600     120.0      99      700     13
  14    T14    a     b         72     600     120.0      99      700     13
  15    T15    a     b         72     600     120.0      99      700     13
  16    T16    a     b         72     600     120.0      99      700     13
  17    T17    a     b         72     600     120.0      99      700     13
  18    T18    a     b         72     600     120.0      99      700     13
  19    T19    a     b         72     600     120.0      99      700     13
  20    T20    a     b         72     600     120.0      99      700     13
  21    T21    a     b         72     600     120.0      99      700     13
  22    T22    a     b         72     600     120.0      99      700     13
  23    T23    a     b         72     600     120.0      99      700     13
  24    T24    a     b         72     600     120.0      99      700     13
  25    T25    a     b         72     600     120.0      99      700     13
  26    T26    a     b         72     600     120.0      99      700     13
  27    T27    a     b         72     600     120.0      99      700     13
  28    T28    a     b         72     600     120.0      99      700     13
  29    T29    a     b         72     600     120.0      99      700     13
  30    T30    a     b         72     600     120.0      99      700     13
  all                        2160   18000    3600.0

Handover delays
  state                count  median ms  95% ms  worst ms
  prepared copy            0          -       -         -
  fetched, stale copy      0          -       -         -
  fetched, no copy        30      31020   31020     31020
  needed no copy           0          -       -         -
  missed                   0          -       -         -

Preparations
  prepared             0
  used                 0
  wasted               0
    wrong guess        0
    passed unused      0
    stale on arrival   0
    evicted for room   0
    expired            0
    lost in an outage  0

Stations
  station  memory  peak  prepared  wasted  refused
  a            30    30         0       0        0
  b             1     1         0       0        0

Turns learned at forks
  at  from  to  seen

Traffic
  radio messages     3923
    lost                0
  backhaul messages  1487
    lost                0
  readings resent    8251

Alarms
  alarm  count  median ms  95% ms  worst ms
  hot       30       8630   24610     25610
