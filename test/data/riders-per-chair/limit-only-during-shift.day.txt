Three minutes, plan "held", seed 1: 30 guests in 15 parties

Seats (a wasted one left empty while someone was waiting)
Lift       Chairs  Riders  Filled  Empty  Wasted
East           10      30     50%     30      12
All lifts      10      30     50%     30      12

Waits, in minutes
Lift       Lane  Waits  Mean  Median  90%  Longest  After closing
East       main     30   3.4     4.0  6.0      6.0              0
All lifts  main     30   3.4     4.0  6.0      6.0              0

Mean wait, by the hour in which it began
Lift       09h
East       3.4
All lifts  3.4

Rides per guest
Ability     Guests  Mean  Fewest  Median  Most  No ride
blue            30   1.0       1       1     1        0
red              0     -       -       -     -        0
black            0     -       -       -     -        0
All guests      30   1.0       1       1     1        0

Nobody was stranded.

Shifts (late and overtime in minutes)
Attendant  Lift   Started     Ended  Late  Overtime  Riders
Alpha      East  09:01:00  09:04:00   0.0       0.0       6
