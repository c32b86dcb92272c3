Value: 2 days from seed 1, with the same guests under each plan

An average day (a wasted seat left empty while someone was waiting)
Plan   Filled  Empty seats  Wasted seats  Wait  Rides per guest  Stranded
today     50%           60            58   8.0              1.5       0.0
short     58%           52            44   4.6              1.8       0.0
free      80%           20             0   2.3              2.0       0.0
long      80%           20             0   2.3              2.0       0.0
early     50%           60            58   8.0              1.5       0.0

Mean wait, in minutes
Lift  today  short  free  long  early
East    8.0    4.6   2.3   2.3    8.0

Shifts on an average day (late and overtime in minutes)
Plan   Hours  Late  Overtime  Extra rides per hour
short    0.1   0.0       0.0                 120.0
long     1.0   0.0       0.0                  20.0
early    0.5   0.0       0.0                   0.0

Compared with "today"
short: Fills chairs. Shortens the queues.
  Shorter waits at East
free: Fills chairs. Shortens the queues.
  Shorter waits at East
long: Fills chairs. Shortens the queues.
  Shorter waits at East
early: Doesn't clearly fill chairs. Makes no clear difference to the queues.
