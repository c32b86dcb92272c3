A smaller chair, plan "held", seed 1: 20 guests in 10 parties

Seats (a wasted one left empty while someone was waiting)
Lift       Chairs  Riders  Filled  Empty  Wasted
East           10      20     50%     20       0
All lifts      10      20     50%     20       0

Waits, in minutes
Lift       Lane  Waits  Mean  Median  90%  Longest  After closing
East       main     20   2.0     2.0  4.0      4.0              0
All lifts  main     20   2.0     2.0  4.0      4.0              0

Mean wait, by the hour in which it began
Lift       09h
East       2.0
All lifts  2.0

Rides per guest
Ability     Guests  Mean  Fewest  Median  Most  No ride
blue            20   1.0       1       1     1        0
red              0     -       -       -     -        0
black            0     -       -       -     -        0
All guests      20   1.0       1       1     1        0

Nobody was stranded.
