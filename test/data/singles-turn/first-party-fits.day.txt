Six seats, plan "turns", seed 1: 7 guests in 4 parties

Seats (a wasted one left empty while someone was waiting)
Lift       Chairs  Riders  Filled  Empty  Wasted
Front           4       7     29%     17       5
All lifts       4       7     29%     17       5

Waits, in minutes
Lift       Lane     Waits  Mean  Median  90%  Longest  After closing
Front      main         6   1.0     1.0  2.0      2.0              0
Front      singles      1   0.0     0.0  0.0      0.0              0
All lifts  main         6   1.0     1.0  2.0      2.0              0
All lifts  singles      1   0.0     0.0  0.0      0.0              0

Mean wait, by the hour in which it began
Lift       09h
Front      0.9
All lifts  0.9

Rides per guest
Ability     Guests  Mean  Fewest  Median  Most  No ride
blue             7   1.0       1       1     1        0
red              0     -       -       -     -        0
black            0     -       -       -     -        0
All guests       7   1.0       1       1     1        0

Nobody was stranded.
