Bowl, plan "today", seed 1: 10 guests in 5 parties

Seats (a wasted one left empty while someone was waiting)
Lift       Chairs  Riders  Filled  Empty  Wasted
Back           10      10     50%     10       0
All lifts      10      10     50%     10       0

Waits, in minutes
Lift       Lane  Waits  Mean  Median  90%  Longest  After closing
Back       main     10   2.5     2.5  4.5      4.5              4
All lifts  main     10   2.5     2.5  4.5      4.5              4

Mean wait, by the hour in which it began
Lift       09h
Back       2.5
All lifts  2.5

Rides per guest
Ability     Guests  Mean  Fewest  Median  Most  No ride
blue            10   1.0       1       1     1        0
red              0     -       -       -     -        0
black            0     -       -       -     -        0
All guests      10   1.0       1       1     1        0

Nobody was stranded.
