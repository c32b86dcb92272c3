Short Day, plan "today", seed 1: 6 guests in 3 parties

Seats (a wasted one left empty while someone was waiting)
Lift       Chairs  Riders  Filled  Empty  Wasted
Quad            2       4     50%      4       4
All lifts       2       4     50%      4       4

Waits, in minutes
Lift       Lane  Waits  Mean  Median  90%  Longest  Turned away
Quad       main      6   1.0     1.0  2.0      2.0            2
All lifts  main      6   1.0     1.0  2.0      2.0            2

Mean wait, by the hour in which it began
Lift       09h
Quad       1.0
All lifts  1.0

Rides per guest
Ability     Guests  Mean  Fewest  Median  Most  No ride
blue             0     -       -       -     -        0
red              6   0.7       0       1     1        2
black            0     -       -       -     -        0
All guests       6   0.7       0       1     1        2

Stranded by closing times: 2 guests
At    Bound for  Guests  Parties     First      Last
Lake  Hotel           2        1  09:02:00  09:02:00
