Late queue, plan "today", seed 1: 24 guests in 12 parties

Seats (a wasted one left empty while someone was waiting)
Lift       Chairs  Riders  Filled  Empty  Wasted
Front          11      22    100%      0       0
All lifts      11      22    100%      0       0

Waits, in minutes
Lift       Lane  Waits  Mean  Median  90%  Longest  After closing
Front      main     22   4.7     5.0  8.0      9.0             10
All lifts  main     22   4.7     5.0  8.0      9.0             10

Mean wait, by the hour in which it began
Lift       09h
Front      4.7
All lifts  4.7

Rides per guest
Ability     Guests  Mean  Fewest  Median  Most  No ride
blue            24   0.9       0       1     1        2
red              0     -       -       -     -        0
black            0     -       -       -     -        0
All guests      24   0.9       0       1     1        2

Nobody was stranded.
