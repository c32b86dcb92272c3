Bowl: 2 days from seed 1, with the same guests under each plan

An average day (a wasted seat left empty while someone was waiting)
Plan   Filled  Empty seats  Wasted seats  Wait  Rides per guest  Stranded
today     36%           18             6   2.0              1.3       6.0
share     60%            8             0   1.0              1.5       4.0

Mean wait, in minutes
Lift  today  share
Back    2.5    1.5
Link    0.0    0.0

Compared with "today"
share: Fills chairs. Shortens the queues.
  Shorter waits at Back
  Fewer guests are stranded
