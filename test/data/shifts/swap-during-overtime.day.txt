Swap, plan "staffed", seed 1: 40 guests in 24 parties

Seats (a wasted one left empty while someone was waiting)
Lift       Chairs  Riders  Filled  Empty  Wasted
East           10      19     63%     11       4
West           10      21     70%      9       2
All lifts      20      40     67%     20       6

Waits, in minutes
Lift       Lane     Waits  Mean  Median  90%  Longest  After closing
East       main        16   3.5     3.0  7.0      7.0              0
East       singles      3   1.0     1.0  2.0      2.0              0
West       main        16   3.5     3.0  7.0      7.0              0
West       singles      5   2.0     2.0  4.0      4.0              0
All lifts  main        32   3.5     3.0  7.0      7.0              0
All lifts  singles      8   1.6     1.0  4.0      4.0              0

Mean wait, by the hour in which it began
Lift       09h
East       3.1
West       3.1
All lifts  3.1

Rides per guest
Ability     Guests  Mean  Fewest  Median  Most  No ride
blue            40   1.0       1       1     1        0
red              0     -       -       -     -        0
black            0     -       -       -     -        0
All guests      40   1.0       1       1     1        0

Nobody was stranded.

Shifts (late and overtime in minutes)
Attendant  Lift   Started     Ended  Late  Overtime  Riders
Alpha      East  08:59:00  09:02:01   0.0       1.0       9
Bravo      West  08:59:00  09:02:01   0.0       1.0       9
Alpha      West  09:02:01  09:06:00   1.0       0.0       8
Bravo      East  09:02:01  09:06:00   1.0       0.0       6
