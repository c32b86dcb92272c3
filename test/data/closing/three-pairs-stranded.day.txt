Bowl, plan "today", seed 1: 8 guests in 4 parties

Seats (a wasted one left empty while someone was waiting)
Lift       Chairs  Riders  Filled  Empty  Wasted
Back            5       8     40%     12       6
Link            2       2     25%      6       0
All lifts       7      10     36%     18       6

Waits, in minutes
Lift       Lane  Waits  Mean  Median  90%  Longest  After closing
Back       main      8   2.5     2.0  4.0      4.0              6
Link       main      2   0.0     0.0  0.0      0.0              0
All lifts  main     10   2.0     2.0  4.0      4.0              6

Mean wait, by the hour in which it began
Lift       09h
Back       2.5
Link       0.0
All lifts  2.0

Rides per guest
Ability     Guests  Mean  Fewest  Median  Most  No ride
blue             8   1.3       1       1     2        0
red              0     -       -       -     -        0
black            0     -       -       -     -        0
All guests       8   1.3       1       1     2        0

Stranded by closing times: 6 guests
At     Bound for  Guests  Parties     First      Last
Shelf  Hotel           6        3  09:17:00  09:19:00
