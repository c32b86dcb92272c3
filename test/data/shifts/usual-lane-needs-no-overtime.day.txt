Usual lane, plan "staffed", seed 1: 17 guests in 11 parties

Seats (a wasted one left empty while someone was waiting)
Lift       Chairs  Riders  Filled  Empty  Wasted
East            9      17     94%      1       0
All lifts       9      17     94%      1       0

Waits, in minutes
Lift       Lane     Waits  Mean  Median  90%  Longest  After closing
East       main        12   3.2     3.0  6.0      6.0              4
East       singles      5   5.2     7.0  8.0      8.0              3
All lifts  main        12   3.2     3.0  6.0      6.0              4
All lifts  singles      5   5.2     7.0  8.0      8.0              3

Mean wait, by the hour in which it began
Lift       09h
East       3.8
All lifts  3.8

Rides per guest
Ability     Guests  Mean  Fewest  Median  Most  No ride
blue            17   1.0       1       1     1        0
red              0     -       -       -     -        0
black            0     -       -       -     -        0
All guests      17   1.0       1       1     1        0

Nobody was stranded.

Shifts (late and overtime in minutes)
Attendant  Lift   Started     Ended  Late  Overtime  Riders
Alpha      East  09:01:00  09:04:00   0.0       0.0       6
Alpha      East  09:30:00  09:45:00   0.0       0.0       0
