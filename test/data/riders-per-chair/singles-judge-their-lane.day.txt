Which lane, plan "held", seed 1: 21 guests in 13 parties

Seats (a wasted one left empty while someone was waiting)
Lift       Chairs  Riders  Filled  Empty  Wasted
East           10      21     35%     39      25
All lifts      10      21     35%     39      25

Waits, in minutes
Lift       Lane     Waits  Mean  Median  90%  Longest  After closing
East       main        17   3.6     4.0  7.0      7.0              0
East       singles      4   2.2     1.8  3.6      3.6              0
All lifts  main        17   3.6     4.0  7.0      7.0              0
All lifts  singles      4   2.2     1.8  3.6      3.6              0

Mean wait, by the hour in which it began
Lift       09h
East       3.3
All lifts  3.3

Rides per guest
Ability     Guests  Mean  Fewest  Median  Most  No ride
blue            21   1.0       1       1     1        0
red              0     -       -       -     -        0
black            0     -       -       -     -        0
All guests      21   1.0       1       1     1        0

Nobody was stranded.
