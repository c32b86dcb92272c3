Late, plan "staffed", seed 1: 35 guests in 19 parties

Seats (a wasted one left empty while someone was waiting)
Lift       Chairs  Riders  Filled  Empty  Wasted
East           10      15     50%     15       2
West           10      20     50%     20      10
All lifts      20      35     50%     35      12

Waits, in minutes
Lift       Lane     Waits  Mean  Median  90%  Longest  After closing
East       main        12   2.5     2.0  5.0      5.0              0
East       singles      3   1.0     1.0  2.0      2.0              0
West       main        20   3.5     3.0  6.0      7.0              0
All lifts  main        32   3.1     3.0  6.0      7.0              0
All lifts  singles      3   1.0     1.0  2.0      2.0              0

Mean wait, by the hour in which it began
Lift       09h
East       2.2
West       3.5
All lifts  2.9

Rides per guest
Ability     Guests  Mean  Fewest  Median  Most  No ride
blue            35   1.0       1       1     1        0
red              0     -       -       -     -        0
black            0     -       -       -     -        0
All guests      35   1.0       1       1     1        0

Nobody was stranded.

Shifts (late and overtime in minutes)
Attendant  Lift   Started     Ended  Late  Overtime  Riders
Alpha      West  09:02:01  09:05:00   0.5       0.0       8
Alpha      East  08:59:00  09:02:01   0.0       1.5       9
Alpha      West         -         -   1.0       0.0       0
