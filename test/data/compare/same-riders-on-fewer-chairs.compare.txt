Fuller: 2 days from seed 1, with the same guests under each plan

An average day (a wasted seat left empty while someone was waiting)
Plan     Filled  Empty seats  Wasted seats  Wait  Rides per guest  Stranded
today       33%           88            82  10.5              1.0       0.0
share       73%           16             0   3.2              1.0       0.0
dawn        73%           16             0   3.2              1.0       0.0
spelled     73%           16             0   3.2              1.0       0.0

Mean wait, in minutes
Lift  today  share  dawn  spelled
East   10.5    3.2   3.2      3.2

Shifts on an average day (late and overtime in minutes)
Plan     Hours  Late  Overtime  Extra rides per hour
dawn       1.0   0.0       0.0                     -
spelled    0.2   0.0       0.0                   0.0

Compared with "today"
share: Fills chairs. Shortens the queues.
  Shorter waits at East
dawn: Fills chairs. Shortens the queues.
  Shorter waits at East
spelled: Fills chairs. Shortens the queues.
  Shorter waits at East
