Parties of eight, plan "held", seed 1: 16 guests in 2 parties

Seats (a wasted one left empty while someone was waiting)
Lift       Chairs  Riders  Filled  Empty  Wasted
East           10      16     27%     44      15
All lifts      10      16     27%     44      15

Waits, in minutes
Lift       Lane  Waits  Mean  Median  90%  Longest  After closing
East       main     16   2.4     2.0  5.0      5.0              0
All lifts  main     16   2.4     2.0  5.0      5.0              0

Mean wait, by the hour in which it began
Lift       09h
East       2.4
All lifts  2.4

Rides per guest
Ability     Guests  Mean  Fewest  Median  Most  No ride
blue            16   1.0       1       1     1        0
red              0     -       -       -     -        0
black            0     -       -       -     -        0
All guests      16   1.0       1       1     1        0

Nobody was stranded.
