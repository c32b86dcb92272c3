Short Day: 3 days from seed 1, with the same guests under each plan

An average day (a wasted seat left empty while someone was waiting)
Plan   Filled  Empty seats  Wasted seats  Wait  Rides per guest  Stranded
today     50%           10             4   0.7              1.7       2.0
share     75%            4             0   0.3              2.0       0.0

Mean wait, in minutes
Lift  today  share
Quad    1.0    0.3
Link    0.3    0.2

Compared with "today"
share: Fills chairs. Shortens the queues.
  Shorter waits at Quad
  Fewer guests are stranded
