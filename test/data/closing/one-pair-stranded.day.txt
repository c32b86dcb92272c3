Short Day, plan "today", seed 1: 6 guests in 3 parties

Seats (a wasted one left empty while someone was waiting)
Lift       Chairs  Riders  Filled  Empty  Wasted
Quad            3       6     50%      6       4
Link            2       4     50%      4       0
All lifts       5      10     50%     10       4

Waits, in minutes
Lift       Lane  Waits  Mean  Median  90%  Longest  After closing
Quad       main      6   1.0     1.0  2.0      2.0              2
Link       main      4   0.3     0.0  0.5      0.5              0
All lifts  main     10   0.7     0.5  2.0      2.0              2

Mean wait, by the hour in which it began
Lift       09h
Quad       1.0
Link       0.3
All lifts  0.7

Rides per guest
Ability     Guests  Mean  Fewest  Median  Most  No ride
blue             0     -       -       -     -        0
red              6   1.7       1       2     2        0
black            0     -       -       -     -        0
All guests       6   1.7       1       2     2        0

Stranded by closing times: 2 guests
At     Bound for  Guests  Parties     First      Last
Ridge  Hotel           2        1  09:07:00  09:07:00
