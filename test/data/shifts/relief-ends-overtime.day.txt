Relief, plan "staffed", seed 1: 42 guests in 24 parties

Seats (a wasted one left empty while someone was waiting)
Lift       Chairs  Riders  Filled  Empty  Wasted
East           10      22     73%      8       3
West           10      20     50%     20      10
All lifts      20      42     60%     28      13

Waits, in minutes
Lift       Lane     Waits  Mean  Median  90%  Longest  After closing
East       main        17   3.6     4.0  7.0      7.0              0
East       singles      5   2.0     2.0  4.0      4.0              0
West       main        20   3.3     3.0  6.0      7.0              0
All lifts  main        37   3.4     3.0  7.0      7.0              0
All lifts  singles      5   2.0     2.0  4.0      4.0              0

Mean wait, by the hour in which it began
Lift       09h
East       3.3
West       3.3
All lifts  3.3

Rides per guest
Ability     Guests  Mean  Fewest  Median  Most  No ride
blue            42   1.0       1       1     1        0
red              0     -       -       -     -        0
black            0     -       -       -     -        0
All guests      42   1.0       1       1     1        0

Nobody was stranded.

Shifts (late and overtime in minutes)
Attendant  Lift   Started     Ended  Late  Overtime  Riders
Alpha      East  08:59:00  09:02:00   0.0       1.0       6
Alpha      West  09:02:00  09:04:00   1.0       0.0       8
Bravo      East  09:02:00  09:04:01   0.0       1.0       9
