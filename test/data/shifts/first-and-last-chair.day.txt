Two minutes, plan "staffed", seed 1: 20 guests in 10 parties

Seats (a wasted one left empty while someone was waiting)
Lift       Chairs  Riders  Filled  Empty  Wasted
East           10      20     50%     20      10
All lifts      10      20     50%     20      10

Waits, in minutes
Lift       Lane  Waits  Mean  Median  90%  Longest  After closing
East       main     20   3.3     3.0  6.0      7.0              0
All lifts  main     20   3.3     3.0  6.0      7.0              0

Mean wait, by the hour in which it began
Lift       09h
East       3.3
All lifts  3.3

Rides per guest
Ability     Guests  Mean  Fewest  Median  Most  No ride
blue            20   1.0       1       1     1        0
red              0     -       -       -     -        0
black            0     -       -       -     -        0
All guests      20   1.0       1       1     1        0

Nobody was stranded.

Shifts (late and overtime in minutes)
Attendant  Lift   Started     Ended  Late  Overtime  Riders
Alpha      East  09:02:00  09:04:00   0.0       0.0       8
