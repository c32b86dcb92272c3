The singles' turn, plan "held", seed 1: 17 guests in 9 parties

Seats (a wasted one left empty while someone was waiting)
Lift       Chairs  Riders  Filled  Empty  Wasted
East           10      17     28%     43      16
All lifts      10      17     28%     43      16

Waits, in minutes
Lift       Lane     Waits  Mean  Median  90%  Longest  After closing
East       main        12   2.8     2.0  5.0      5.0              0
East       singles      5   1.8     1.0  3.0      3.0              0
All lifts  main        12   2.8     2.0  5.0      5.0              0
All lifts  singles      5   1.8     1.0  3.0      3.0              0

Mean wait, by the hour in which it began
Lift       09h
East       2.5
All lifts  2.5

Rides per guest
Ability     Guests  Mean  Fewest  Median  Most  No ride
blue            17   1.0       1       1     1        0
red              0     -       -       -     -        0
black            0     -       -       -     -        0
All guests      17   1.0       1       1     1        0

Nobody was stranded.
