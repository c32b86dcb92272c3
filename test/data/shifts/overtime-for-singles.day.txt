Overtime, plan "staffed", seed 1: 28 guests in 16 parties

Seats (a wasted one left empty while someone was waiting)
Lift       Chairs  Riders  Filled  Empty  Wasted
East           10      28     56%     22      16
All lifts      10      28     56%     22      16

Waits, in minutes
Lift       Lane     Waits  Mean  Median  90%  Longest  After closing
East       main        25   3.5     3.0  8.0      8.5              0
East       singles      3   1.0     1.0  2.0      2.0              0
All lifts  main        25   3.5     3.0  8.0      8.5              0
All lifts  singles      3   1.0     1.0  2.0      2.0              0

Mean wait, by the hour in which it began
Lift       09h
East       3.2
All lifts  3.2

Rides per guest
Ability     Guests  Mean  Fewest  Median  Most  No ride
blue            28   1.0       1       1     1        0
red              0     -       -       -     -        0
black            0     -       -       -     -        0
All guests      28   1.0       1       1     1        0

Nobody was stranded.

Shifts (late and overtime in minutes)
Attendant  Lift   Started     Ended  Late  Overtime  Riders
Alpha      East  08:59:00  09:02:01   0.0       1.5      15
