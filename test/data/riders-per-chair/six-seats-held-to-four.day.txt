Four of six, plan "held", seed 1: 44 guests in 22 parties

Seats (a wasted one left empty while someone was waiting)
Lift       Chairs  Riders  Filled  Empty  Wasted
East           11      44     67%     22      20
All lifts      11      44     67%     22      20

Waits, in minutes
Lift       Lane  Waits  Mean  Median  90%  Longest  After closing
East       main     44   5.0     5.0  9.0     10.0              4
All lifts  main     44   5.0     5.0  9.0     10.0              4

Mean wait, by the hour in which it began
Lift       09h
East       5.0
All lifts  5.0

Rides per guest
Ability     Guests  Mean  Fewest  Median  Most  No ride
blue            44   1.0       1       1     1        0
red              0     -       -       -     -        0
black            0     -       -       -     -        0
All guests      44   1.0       1       1     1        0

Nobody was stranded.
