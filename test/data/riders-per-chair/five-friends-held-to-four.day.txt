Hill, plan "held", seed 7: 11 guests in 3 parties

Seats (a wasted one left empty while someone was waiting)
Lift       Chairs  Riders  Filled  Empty  Wasted
East           10      11     18%     49       2
All lifts      10      11     18%     49       2

Waits, in minutes
Lift       Lane  Waits  Mean  Median  90%  Longest  After closing
East       main     11   1.6     2.0  2.0      3.0              0
All lifts  main     11   1.6     2.0  2.0      3.0              0

Mean wait, by the hour in which it began
Lift       09h
East       1.6
All lifts  1.6

Rides per guest
Ability     Guests  Mean  Fewest  Median  Most  No ride
blue            11   1.0       1       1     1        0
red              0     -       -       -     -        0
black            0     -       -       -     -        0
All guests      11   1.0       1       1     1        0

Nobody was stranded.
