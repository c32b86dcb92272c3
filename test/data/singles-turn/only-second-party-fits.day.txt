Four seats, plan "turns", seed 1: 7 guests in 3 parties

Seats (a wasted one left empty while someone was waiting)
Lift       Chairs  Riders  Filled  Empty  Wasted
Front           3       7     58%      5       3
All lifts       3       7     58%      5       3

Waits, in minutes
Lift       Lane     Waits  Mean  Median  90%  Longest  After closing
Front      main         6   1.3     1.0  2.0      2.0              6
Front      singles      1   0.0     0.0  0.0      0.0              0
All lifts  main         6   1.3     1.0  2.0      2.0              6
All lifts  singles      1   0.0     0.0  0.0      0.0              0

Mean wait, by the hour in which it began
Lift       09h
Front      1.1
All lifts  1.1

Rides per guest
Ability     Guests  Mean  Fewest  Median  Most  No ride
blue             7   1.0       1       1     1        0
red              0     -       -       -     -        0
black            0     -       -       -     -        0
All guests       7   1.0       1       1     1        0

Nobody was stranded.
